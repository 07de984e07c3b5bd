# Notes

## Open questions about the spec
- **Does one stale gauge stop new advice, or only all of them?** One does, since the silent gauge may be the one that would have read low. To work on without a broken gauge, take it out of the site file.
- **What becomes of standing advice while a gauge is stale?** It stands, is still checked against the last readings, and can still be withdrawn. But "leave now" is new advice, so a barge that was waiting isn't sent across.
- **What follows if a skipper doesn't acknowledge?** The change takes effect anyway, and is repeated. That barge isn't told to leave until its skipper has acknowledged. Setting off when told to leave counts as acknowledging that.
- **How does advice reach a skipper?** The spec names no way, so it's printed, for someone or something to pass on.

## What must always hold
1. No barge is advised to cross unless the predicted depth exceeds its draft plus the margin for the whole passage. Advice that stops meeting that is withdrawn.
2. No two barges are advised to be in the channel at once.
3. While a gauge is stale, nobody gets new advice.
4. Withdrawn advice never comes back, whatever is acknowledged, and even after a restart.
5. No barge is told to leave while its skipper has a change to acknowledge.
6. The plan shows every stretch in which it has no barge loading at the dredger.
