# Notes

## Open questions
- The spec gives no equations and no gauge records, so the model is a textbook one and hasn't been
  calibrated against a real flood. Does the owner have a storm to check it against?
- "Rainfall always equals the water stored, evaporated or passed downstream" leaves no room for
  water that was there before the storm. So streams start dry, and wet ground is ground with less
  room in it. Is a base flow wanted? For now, enter the rain of the days before.

## Rules that must always hold
1. Every liter of rain is stored, has evaporated or has passed downstream, at every minute.
2. A house is reported flooded only when the level beside it exceeds its doorstep.
3. No house whose doorstep is exceeded is left out, and houses are listed in the order they flood.
4. The tributaries' shares add up to the flow at the village, and none is negative.
5. We're told when dams would bring one tributary's peak onto another's, or raise the village's.
6. A map or a storm that makes no sense is refused, and never given a plausible answer.
