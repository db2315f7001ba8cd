item,kind,installed,renewed
Living room carpet,carpet,2021-03-01,
Bedroom carpet,carpet,2016-06-15,
Hall paint,paint,2023-12-10,
Kitchen blinds,blinds,,
