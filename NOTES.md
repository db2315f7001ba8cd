# Notes

## Open questions
- **Is a repair of a worn-out item charged?** The spec prorates only replacements, so a repair of new
  damage is charged in full, however old the item is, and even if the item was then replaced too.
- **May an item that was damaged at move-in be replaced at the tenant's cost,** if separate new damage
  ruined it? The replacement would mend the old damage too, so it isn't charged.

## Rules that must always hold
1. I never pay for damage that was recorded when I moved in.
2. I never pay for anything that the inspector marked as ordinary wear.
3. For a replacement, I pay only for the share of life that the old item had left, and nothing if it
   had none.
4. Every deduction has an inspection finding and an invoice behind it. One that lacks evidence is
   flagged for the manager, and isn't in my total.
5. I never pay more than an invoice line says, or pay for it twice.
6. New damage that has all its evidence is charged, so the owner isn't left with the bill.
7. My refund or balance is the deposit less the deductions that I'm shown, to the cent.
