# Notes

## Open questions
- **May a publication be dated in the past?** That would change answers that were already given, but an office needs to load its earlier publications. So it's allowed only on the day that the store is created. After that day a publication is dated today. It's never dated in the future.
- **May there be two publications on one date?** No: the date names the publication, and a second one would change what was known that day. Several amendments can go into one publication, and a mistake is corrected by a retroactive amendment on a later day.
- **May an amendment add or drop a rate or a threshold?** No: the first publication fixes the names, so that a misspelled name is refused and doesn't become a new rule.
- **Is there more than one ladder of thresholds?** No: all of a store's thresholds rise together, strictly, in the order that they're listed. Another tax gets another store.

## Rules that must always hold
1. In every publication, each day of the calendar is in exactly one period.
2. In every published period, each threshold is above the ones before it.
3. An amendment changes the values that it names, on the days that it names, and nothing else.
4. A later publication never changes an answer about what was known earlier.
5. A publication appears whole or not at all, whatever crashes, and one that was reported as published is never lost.
6. Recovery discards only unfinished publications.
