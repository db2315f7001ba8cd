invoice,line,vendor,date,finding,work,amount,description
2207,1,Ace Floors,2027-01-04,F1,replacement,1200.00,Carpet and pad
2207,2,Ace Floors,2027-01-04,F2,replacement,860.00,Carpet and pad
88,1,Ortiz Repairs,2027-01-05,F3,repair,145.00,Patch and refinish
88,2,Ortiz Repairs,2027-01-05,F4,replacement,310.00,Repaint
88,3,Ortiz Repairs,2027-01-05,F5,repair,220.00,Fill and polish
88,4,Ortiz Repairs,2027-01-05,F7,replacement,95.00,New blinds
