# Notes

## Open questions
None.

## What must always hold
README.md says what the words mean, and what checks each rule.

1. A product is cleared for erasing only when it's complete or its owner has waived the rest. That's the team that owns it when it's cleared.
2. A product has just those of its packets that a standing report lists as good, in any pass and whatever order the reports come in. The rest are saved as missing, and its count is the number of those. So a duplicate never adds to progress, an intact packet is never forgotten while such a report stands, and an awaited packet is still missing.
3. A resend list never includes a packet that a standing report lists as good. Nor does an uplink when it's saved, whatever else is sent at the same moment.
4. A resend list or an uplink never exceeds its pass's capacity, whatever else is sent at the same moment.
5. No list spends room on an awaited packet while it leaves out one that could be fetched and isn't awaited, or leaves room unused while anything could be fetched. Within its items, and within its repeats, data that will be overwritten sooner is asked for first.
6. A scientist never sees or waives another team's products.
7. A clearance is final. The product's waiver and recording can't change afterward, and it never loses a packet, even to a withdrawal that comes at the same moment.
8. No product is cleared under a waiver that was given before it lost packets to a withdrawal, or before its overwrite time was corrected from the past into the future. Each of those ends the waiver, and otherwise only the team that owns the product can.
9. Once the admin is told that a token is revoked or replaced, nothing more is saved with it, even by a call that had already begun.
10. A change that's waiting for its turn never holds up a read, a new request or a revocation.
11. No new report has over 1,000,000 good packets that match no product.
12. A report is never deleted, and the only change to one is its withdrawal by an operator. That's final, and is done whole or not at all, whatever its size.
13. An uplink never changes, and its closure is final.
14. A request and all of its products always belong to the same team, whatever else is sent at the same moment. A handover moves them without changing which packets they have, are missing or await.

## Other rules
These are the ones that neither SPEC.md nor README.md gives.

### Packets and reports
- The sequence of packet numbers never wraps. If the probe's counter does, the ground has to extend it before reporting.
- A packet that was never heard is missing. So a resend list may ask for one that the probe would have sent anyway.
- A packet that's listed as both good and damaged counts as good.
- Packets that match no product are kept, and count as soon as a product is recorded with them. Packets also still count for a product that's waived or cleared.
- A report may name any pass, whatever its time or capacity. A pass that has reports can't be canceled, even if they're all withdrawn.
- Every report keeps the four counts that it was given, even once it or another is withdrawn. Withdrawing it again changes nothing, and gives the same answer, even if another operator does it.

### Resend lists and uplinks
- Of two passes that start together, the one that was added first is the next. With no next pass, the resend list is a 404.
- A resend list is drafted afresh on each call, and only an uplink is remembered. A packet stays wanted until it's reported as good or its product is waived, even if that product is already usable.
- A product that's overwritten by the time that the pass starts is left off the list. It's still owed, and can't be cleared, until it's waived or a late report completes it.
- What's awaited goes by packet number, so it follows a corrected recording, even to another product.
- An uplink is drafted when it gets its turn, and that's its `uplinked_at`. So it gets `not_next` if its pass started while it waited.
- An uplink goes on listing packets that have since come home, with the products and overwrite times that they had.

### Waivers
- A waiver counts from when it gets its turn. So one that's sent during a withdrawal, or from a page that was loaded before, gives up what's missing after it.
- Waiving an observation that hasn't been recorded gives up all of it. If it's recorded anyway, it's ready to erase at once, unless it has changed hands.
- An earlier owner's waiver allows a clearance again if the request is handed back, unless it has ended or been replaced meanwhile.
- A correction of an overwrite time goes by the time at which it gets its turn, and an overwrite time of just that moment is past.

### Accounts and teams
- An account's role and team never change. To move someone, revoke their token and add a new account.
- Ids of requests and products are shared by all teams, so the gaps in a team's own show how many the others have made.
- A scientist who repeats a write under its `Idempotency-Key` gets the first reply again, even if the request has since been handed over. It shows nothing newer.
