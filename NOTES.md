# Notes

## Open questions
- **What happens when the allowance runs out?** The spec doesn't say. The board assumes that the line stops until the next free hours or the renewal. A provider that slows the line or charges extra would finish sooner than predicted.
- **How long must a plan keep "without exhausting the data allowance"?** The board takes the safer reading: until the first renewal after movie night, and counting what the other downloads fetch once they resume.
- **Does the board pause anything itself?** No. The spec says "previews", so it only looks at the files, and people pause their own downloads.

## Rules that must always hold
1. The predicted speeds never add up to more than our connection can carry.
2. I'm never told that pausing the others will speed up a download that's already at its source's limit.
3. Bytes that are fetched again after a restart count against the allowance again, and a restart gives nothing back.
4. If the board says that some pauses get my download ready for movie night, then in its forecast it's ready in time and the allowance doesn't run out.
5. Nobody is asked to pause for nothing.
6. Closing the board, or a crash, doesn't lose the list or the month's usage, and doesn't count anything twice.
