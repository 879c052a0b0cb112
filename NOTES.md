# Notes

## Open questions about the spec
1. **Should a longer range win first?** The spec compares every candidate that covers a group by priority, hash and address, as RFC 2362 does, and the desk follows it. Routers that follow RFC 7761 first keep only the candidates with the longest matching range. Where ranges of different lengths overlap, those routers can choose another RP than the preview shows.
2. **Which set is a proposal "previewed against", if a preview changes nothing?** A preview can't record that. So a proposal is tied to the candidate set that it was drafted on, every preview of it is against that set, and the approval checks that set. The desk can't tell whether anyone has read the preview, so a proposal that nobody previewed can be approved.
3. **Which mask is a "mask change"?** It could be a group range's or the hash mask, so a proposal can change either. The hash mask starts at 30 bits, as the RFCs recommend.
4. **Where do candidates come from?** The set starts empty, and proposals add and remove candidates too, so that no change skips the second engineer.
5. **Who is an engineer?** If anyone could sign up, anyone could be their own second engineer. So an admin adds the accounts. The admin has to be trusted. They could add two for one person, and they choose each engineer's first password, so they can approve in that engineer's name until it's changed. The alternative is an invitation with which the engineer chooses their own.
6. **IPv6?** The spec's 32-bit arithmetic is taken to mean IPv4 only.
7. **What if the admin leaves, or their password is stolen?** Nobody can disable an admin. Starting the server with a new `ADMIN_NAME` adds a second one, but neither can disable the other. The alternative is to let a newer admin outrank the older.
8. **Should a download say what it covers?** A file that's narrowed by `?groups=`, or is of a stale proposal, has the same name and header as any other, so whoever reads the change ticket can't tell. The alternative is to put the groups in its name, and refuse a stale one.

## Rules that must always hold
1. A group that any candidate covers gets exactly one RP: the lowest priority, then the highest hash, then the highest address. The order of the candidates never matters.
2. The hash is the bootstrap formula, with 32-bit wraparound, modulo 2^31.
3. A preview lists every group that will move, with its true old and new RP, and no group that stays. The download lists the same.
4. A preview changes nothing.
5. An approval applies exactly what was previewed, and only if the candidate set is still the one that it was previewed against.
6. The candidate set changes only when an engineer other than the author approves a proposal.
7. Only an engineer who is signed in sees or changes anything.
8. A proposal's `after` is its `before` with just its `changes` made.
9. A set never lists an address twice, and is read back as it was stored.
10. A proposal is shown as `open` exactly when a second engineer can approve it.

## Other rules that a user would notice
- A proposal goes stale as soon as any other is approved, even if the set later changes back. It can't be edited, withdrawn or refreshed, so draft another.
- A stale or approved proposal can still be previewed and downloaded, against the set that it was drafted on. An open one can be downloaded before it's approved.
- A proposal's changes are made in order. Adding a candidate that exists, or updating or removing one that doesn't, refuses the whole draft. A proposal that moves no group is allowed.
- A group that gains its first RP or loses its last is a move. The missing RP is null in JSON, and `none` in CSV.
- Neighboring groups that make the same move share a row, so a row needn't be a prefix. A long run may be split where a page ends. The order of the candidates never changes a page.
- A range is a prefix inside 224.0.0.0/4, and a bare address means /32. Link-local and source-specific groups are treated like any others.
- A candidate's address is unicast, so not in 0.0.0.0/8, 127.0.0.0/8 or 224.0.0.0/3. It has one priority for all of its ranges.
- A set has up to 100 candidates, each with 1 to 100 ranges. A proposal has 1 to 250 changes in up to 512 KiB, and a title of 1 to 200 characters.
- Every engineer sees every proposal. The admin is an engineer too. A name may be an email address, but the desk sends no mail.
- A disabled engineer's sessions end at once, and a download that's under way breaks off at its next page. Their open proposals can still be approved.
- A session lasts 30 days. There's no password reset, so the admin disables the account and adds another.
