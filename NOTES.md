# Notes

## Open questions
None.

## What must always hold
1. A product is cleared for erasing only when it's complete or its owner has waived the rest. That's the team that owns it when it's cleared.
2. Duplicate packets never add to progress.
3. A resend list never includes a packet that was already received intact, which is one that a standing report lists as good.
4. A resend list never exceeds the pass's capacity.
5. Within a resend list's items, and within its repeats, data that will be overwritten sooner is asked for first. No room is left unused while something could still be fetched.
6. A packet that arrived intact is never forgotten, whatever order the reports come in, unless every report that lists it as good is withdrawn.
7. A scientist never sees or waives another team's products.
8. A clearance is final: the product's waiver and recording can't change afterward.
9. A product has just those of its packets that a standing report lists as good, in any pass. The rest are saved as missing, and its count is the number of those.
10. Once the admin is told that a token is revoked or replaced, nothing more is saved with it, even by a call that had already begun.
11. A change that's waiting for its turn never holds up a read, a new request or a revocation.
12. No new report has over 1,000,000 good packets that match no product. Older reports stand, whatever their size.
13. A cleared product never loses a packet, even if its clearance and a withdrawal come at the same moment.
14. No product is cleared under a waiver that was given before it lost packets to a withdrawal. Nothing else ends a waiver, apart from the team that owns the product and a correction as in rule 21.
15. A report is never deleted, and the only change to one is its withdrawal by an operator, which is final.
16. No list spends room on an awaited packet while it leaves out one that could be fetched and isn't awaited.
17. An uplink never changes, never exceeds its pass's capacity, and has no packet that was home when it was saved, whatever else is sent at the same moment. Its closure is final.
18. An awaited packet is still missing. It never adds to progress, or lets a product be cleared.
19. A request and all of its products always belong to the same team, whatever else is sent at the same moment.
20. A handover never changes which packets a product has, is missing or awaits.
21. No product is cleared under a waiver that was given before its overwrite time was corrected from the past into the future.
22. A withdrawal is done whole or not at all, whatever its size.

## Other rules
- A product's owner is the team that has its request, so any of that team's scientists may waive it. That's the team that made the request, until the planner hands it to another.
- A handover keeps a request's `requested_by`, and its products' waivers and clearances, so those may name a scientist of an earlier owner. It changes no resend list or uplink.
- A scientist who repeats a write under its `Idempotency-Key` gets the first reply again, even if the request has since been handed over. Nothing is done again, and it shows nothing newer.
- Packets are one sequence for the whole mission, which never wraps, and the planner says which stretch of it each product has. If the probe's counter wraps, the ground has to extend it before reporting.
- A product is usable once it has the percentage of its packets that its scientist asked for, which is 100 unless they say otherwise.
- A pass's capacity is the number of packets that may be resent in it, and all packets count the same.
- A packet that was never heard is missing. So a resend list may ask for one that the probe would have sent anyway.
- Ids of requests and products are shared by all teams, so the gaps in a team's own show how many the others have made.
- The next pass is the earliest that hasn't started and has no uplink, and of two that start together, the one that was added first. With no such pass, the resend list is a 404.
- An uplink never lapses, and only an operator's closure ends it. So a lost pass's packets stay awaited, and get only spare room, until it's closed.
- A resend list is drafted afresh on each call, and only an uplink is remembered. A packet stays wanted until it's reported as good.
- A missing packet is awaited if some pass's uplink is open and lists its number, no standing report of that pass lists it as damaged, and that pass starts before the product's overwrite time. That goes by number, so it follows a corrected recording, even to another product.
- An uplink is drafted when it gets its turn, and that's its `uplinked_at`. So it gets `not_next` if its pass started while it waited.
- An uplink is a record, so it goes on listing packets that have since come home, with the products and overwrite times that they had.
- A closed uplink still keeps its pass from being canceled, or from having a capacity below its count.
- Products with the same overwrite time go in the order that they were requested, and a product's packets go lowest first. The last product may be cut short to fit.
- A usable product's missing packets are still asked for, until its owner waives them.
- A product that's overwritten by the time that the pass starts is left off the list. It's still owed, and can't be cleared, until it's waived or a late report completes it.
- A packet that's listed as both good and damaged counts as good.
- A withdrawn report's good and damaged packets count nowhere, unless a standing report lists them too. It stays listed, and every report keeps the four counts that it was given.
- Withdrawing a report again changes nothing, and gives the same answer, even if another operator does it.
- A withdrawal that only takes damaged packets from a product doesn't end its waiver, and isn't stopped by its clearance.
- Packets that match no product are kept, and count as soon as a product is recorded with them. Packets also still count for a product that's waived or cleared.
- Two products can't share a packet, even after one is cleared.
- Once a recorded product is waived, its packet numbers can't be corrected until the waiver is withdrawn. Its overwrite time can.
- A waiver names the scientist who gave it. Waiving again changes nothing, even if a teammate does it. A new owner's waiver takes the place of an earlier owner's.
- A waiver allows a clearance only while the team that gave it has the product, as it does again if the request is handed back. An earlier owner's waiver ends as any does, or when the new team gives its own.
- A correction goes by the time at which it gets its turn, and an overwrite time of just that moment is past. No record is kept of corrections, so one that an older build made has ended no waiver.
- A waiver counts from when it gets its turn. So one that's sent during a withdrawal, or from a page that was loaded before, gives up what's missing after it.
- Waiving an observation that hasn't been recorded gives up all of it. If it's recorded anyway, it's ready to erase at once, unless it has changed hands.
- A report may name any pass, whatever its time or capacity. A pass that has reports can't be canceled, even if they're all withdrawn.
- An account's role and team never change. To move someone, revoke their token and add a new account.
- Handovers, and changes to products and to existing passes, take turns across the whole service, so a report that touches thousands of products delays the others by seconds. A change that isn't done in 30 s, or a report, its withdrawal or an uplink in 2 minutes, gets a 503. So a report has to be split if it touches over about 200,000 products, or 35 that have lost every other packet of a million. A withdrawal can't be split, so one that needs longer always gets a 503, and changes nothing. README.md has the sizes.
