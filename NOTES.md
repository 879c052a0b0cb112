# Notes

## Open questions about the spec
1. **Should a longer range win first?** The spec compares every candidate that covers a group by priority, hash and address, as RFC 2362 does, and the desk follows it. Routers that follow RFC 7761 first keep only the candidates with the longest matching range. Where ranges of different lengths overlap, those routers can choose another RP than the preview shows.
2. **Which set is a proposal "previewed against", if a preview changes nothing?** A preview can't record that. So a proposal is tied to the candidate set that it was drafted on, every preview of it is against that set, and the approval checks that set. The desk can't tell whether anyone has read the preview.
3. **Which mask is a "mask change"?** It could be a group range's or the hash mask, so a proposal can change either. The hash mask starts at 30 bits, as the RFCs recommend.
4. **Where do candidates come from?** The set starts empty, and proposals add and remove candidates too, so that no change skips the second engineer.
5. **Who is an engineer?** If anyone could sign up, anyone could be their own second engineer. So an admin adds the accounts. The admin has to be trusted, since they could add two for one person.
6. **IPv6?** The spec's 32-bit arithmetic is taken to mean IPv4 only.

## Rules that must always hold
1. A group that any candidate covers gets exactly one RP: the lowest priority, then the highest hash, then the highest address. The order of the candidates never matters.
2. The hash is the bootstrap formula, with 32-bit wraparound, modulo 2^31.
3. A preview lists every group that will move, with its true old and new RP, and no group that stays. The download lists the same.
4. A preview changes nothing.
5. An approval applies exactly what was previewed, and only if the candidate set is still the one that it was previewed against.
6. The candidate set changes only when an engineer other than the author approves a proposal.
7. Only an engineer who is signed in sees or changes anything.
