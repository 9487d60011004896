# Notes

## Open questions about the spec
- "A turn before" is read as: you signal, all of the traffic takes its turn knowing that, and then
  you make the manoeuvre.
- "Several turns ahead" is read as every turn that the fuel allows, so the traffic plays perfectly.
- "The lap on which you could have left" is read as the lap on which the quickest sure way out ends.

## Rules that must always hold
1. I can win every lesson before the fuel runs out, whatever the traffic does.
2. The traffic never breaks a rule in the book that I can read, and the same book judges me.
3. No two vehicles are ever in the same space.
4. I do what I signalled, and if I can't, I'm told which rule stopped me.
5. The traffic never lets me out sooner than it has to.
6. When the instructor says that I could have left on some lap, I really could have.
