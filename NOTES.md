# Notes

## Rules that must always hold
1. A group that any candidate covers gets exactly one RP: the lowest priority, then the highest hash, then the highest address. The order of the candidates never matters. The hash is the bootstrap formula, with 32-bit wraparound, modulo 2^31.
2. A set never lists an address twice, and a stored one that does isn't read. Any other is read back as it was stored.
3. A proposal's `after` is its `before` with just its `changes` made. Only its author can correct it, and nothing of an earlier revision is then left in it.
4. A preview changes nothing. It lists every group that will move, in use or not, with its true old and new RP, and no group that stays.
5. A whole file named `proposal-ID-moves.csv` lists the preview's moves for that proposal's revision 1, and `proposal-ID-revision-N-moves.csv` those for its revision N. So two whole downloads of `moves.csv` that have the same name list the same moves. The proposal was open or approved when each began.
6. An impact report and its file count and list exactly the preview's moves among the groups in use, which are those in any service's ranges. The report's `unlisted_lost` counts exactly the other groups that have an RP in `before` and none in `after`.
7. The candidate set changes only when an engineer other than the author approves a proposal. That applies exactly the revision that the approver reviewed, and only if the set is still the one that it was previewed against.
8. No approval takes the last RP from a group in use unless the approver named each of its services, even if the list of services changes at that moment.
9. No approval goes by a list of services that was put after the proposal was drafted, unless the approver gave its version.
10. A proposal is shown as `open` exactly when a second engineer can approve it, if they give its revision and the list's version, and accept any outage that it causes. Once its author is disabled, nobody can.
11. An approved proposal never changes, and nor does its impact.
12. Only an engineer who is signed in sees or changes anything.
13. A newly added admin can disable every earlier admin, and no earlier admin can disable them.

## Other rules that a user would notice
- Addresses and groups are IPv4 only.
- The set starts empty, with a 30-bit hash mask.
- Every preview is against the set that the proposal was drafted on. A proposal that nobody previewed can be approved.
- A stale proposal stays stale even if the set later changes back, so draft another. No proposal can be withdrawn.
- A correction's changes are made to the proposal's `before`, with a draft's rules and limits. The proposal keeps its id, `author`, `drafted_at`, `base_version` and `before`.
- Every proposal starts at `revision` 1, and each correction adds 1, even if nothing differs. Earlier revisions aren't kept.
- A correction is refused first with 404 for an unknown id, then with 400 for a body that isn't a draft's, then for `already_approved`, `not_author` (even for an admin) or `stale`, and last with 400 for a change that can't be made.
- An approval is of revision 1 unless it gives a `revision`. If that isn't the proposal's, it gets 409 `proposal_changed`, which doesn't say what the revision is now.
- An approval whose body has no `services_version` counts as giving the list's version from when the proposal was first drafted. A correction doesn't reset that, and it's 0 for proposals from before the desk recorded it. Terms in the URL are ignored.
- A preview or an impact report of revision 1 leaves out `revision`.
- An approved proposal can still be previewed and downloaded, however many were approved after it.
- A stale proposal's download, narrowed or not, is refused with 409 `stale`, as a JSON error with no part of a file. One that's under way runs to its end if the proposal goes stale or is corrected meanwhile, with the name and the moves that it began with.
- A download that `?groups=` narrows is named `proposal-ID-moves-only-FIRST_LENGTH.csv`, from the prefix's first address and its length. With no `?groups=`, or with 224.0.0.0/4, it's `proposal-ID-moves.csv`.
- An impact's file is named `proposal-ID-impact.csv`, and has `service` and `owner` before the columns of `moves.csv`. From revision 2 on, each of a proposal's files, narrowed or not, has `-revision-N` straight after the id.
- A proposal's changes are made in order. Adding a candidate that exists, or updating or removing one that doesn't, refuses the whole draft. A proposal that moves no group is allowed.
- A group that gains its first RP or loses its last is a move. The missing RP is null in JSON, and `none` in CSV.
- Neighboring groups that make the same move share a row, so a row needn't be a prefix. A long run may be split where a page ends. The order of the candidates never changes a page.
- A range is a prefix inside 224.0.0.0/4, and a bare address means /32. Link-local and source-specific groups are treated like any others.
- A candidate's address is unicast, so not in 0.0.0.0/8, 127.0.0.0/8 or 224.0.0.0/3. It has one priority for all of its ranges.
- A set has up to 100 candidates, each with 1 to 100 ranges. A proposal has 1 to 250 changes in up to 512 KiB, and a title of 1 to 200 characters.
- Putting the list of services makes a new version even if nothing differs, and no proposal goes stale. A `version` that isn't current gets 409 `services_changed`.
- A list has up to 1,000 services in 512 KiB, each with 1 to 100 ranges, which may overlap. Their counts of groups add up to 262,144 at most, where a group counts once for each service that has it.
- A service's name and owner have 1 to 100 characters, none a control character, and don't begin with a space (U+0020), `=`, `+`, `-` or `@`. Names are unique, and are compared and sorted by code point, so `TV` isn't `tv`, and comes before `feeds`.
- In a new list, no name or owner has a semicolon followed by `=`, `+`, `-` or `@`, with nothing or only spaces (U+0020) and double quotes between them. A stored list that has one still works, but can't be put again as it is.
- A list that breaks a rule gets 400 whatever its `version`. The field is the later of two equal names, or `services` if there are too many groups. A list is shown in the order given, with a bare address as its /32.
- An open or stale proposal's impact uses the current list, and an approved one's uses the list as it was at the approval. If that list is empty, the report and its file get 409 `no_services`.
- The rules for downloading a stale proposal, or as a disabled engineer, apply to `impact.csv` too, and `stale` comes before `no_services`. A service's neighboring groups that make the same move always share a row there.
- An impact report counts a shared group once in its totals, and lists just the services that have a move. Its file lists a shared group under each of its services.
- `unlisted_lost` is in every impact report, even when it's 0, and goes by the same list as the rest. It adds no rows to `impact.csv`.
- An impact report and its file answer within 10 seconds at the limits.
- An approval is refused first for `already_approved`, `own_proposal` or `stale`, then with 400 for a body that can't be read or has an unknown field, then for `services_changed`, then for `outage`, and last for `proposal_changed`. An `outage` names the first service by name that isn't accepted.
- An approval's body may have 2 MiB, so that it can name every service however the names are escaped.
- `accepted_outage` has just the services that lost an RP, whatever else the approver named. A proposal that isn't approved doesn't show it.
- Every engineer sees every proposal. An admin is an engineer too. A name may be an email address, but the desk sends no mail.
- Nobody can sign up, so an admin adds the accounts, and has to be trusted. They could add two for one person, and they choose each first password, so they can approve in that engineer's name until it's changed.
- An admin who tries to disable themselves or a later admin gets 403 `outranked`, and changes nothing.
- A disabled engineer's sessions end at once, and a download that's under way breaks off at its next page. Their approved proposals stay approved.
- There's no password reset, so an admin disables the account and adds another.
