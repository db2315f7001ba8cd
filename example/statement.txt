SECURITY DEPOSIT STATEMENT

Tenant:    Dana Whitfield
Address:   418 Alder Street, Apt 2B
Tenancy:   2024-01-01 to 2026-12-31

DEDUCTIONS

1. Living room carpet, replacement                                     $324.84
   Move-in:   good: Clean
   Move-out:  damage (finding F1): Pet stains through to the pad
   Invoice:   Ace Floors invoice 2207, line 1, dated 2027-01-04, for
              $1,200.00: Carpet and pad
   Life:      The old one was installed on 2021-03-01 and expected to last 8
              years, until 2029-03-01. At move-out it had 791 of its 2,922
              days left. You pay that share, rounded down to the cent.
   Charge:    $1,200.00 x 791 / 2,922 days = $324.84

2. Bedroom carpet, replacement                                           $0.00
   Move-in:   ordinary wear: Flattened by the door
   Move-out:  damage (finding F2): Iron burn
   Invoice:   Ace Floors invoice 2207, line 2, dated 2027-01-04, for $860.00:
              Carpet and pad
   Life:      The old one was installed on 2016-06-15 and expected to last 8
              years, until 2024-06-15. It had no life left at move-out, so you
              pay nothing.
   Charge:    $860.00 x 0 / 2,922 days = $0.00

3. Bedroom door, repair                                                $145.00
   Move-in:   good
   Move-out:  damage (finding F3): Hole below the handle
   Invoice:   Ortiz Repairs invoice 88, line 1, dated 2027-01-05, for $145.00:
              Patch and refinish
   Charge:    The cost of the repair = $145.00

NOT CHARGED

-  Hall paint
   Move-in:   good
   Move-out:  ordinary wear (finding F4): Light scuffs
   Work:      replacement for $310.00: Repaint
   Reason:    Ordinary wear is never charged.

-  Kitchen counter
   Move-in:   damage: Chip beside the sink
   Move-out:  old damage, now worse (finding F5): The chip has become a crack
   Work:      repair for $220.00: Fill and polish
   Reason:    Damage that was recorded at move-in isn't charged, even if it
              got worse.

SUMMARY

1. Living room carpet, replacement                                     $324.84
2. Bedroom carpet, replacement                                           $0.00
3. Bedroom door, repair                                                $145.00
------------------------------------------------------------------------------
Total deductions                                                       $469.84
Deposit held                                                         $1,500.00
------------------------------------------------------------------------------
REFUND DUE TO TENANT                                                 $1,030.16
