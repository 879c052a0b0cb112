# Reviews

## 2027-01-07, after corrections (c9f256e)
**No bug found.**

What was tried, on the built server and Postgres:
- **A separate model,** over 250 random proposals with up to three corrections each, sent to two copies. They had ties in priority and in hash, both ends of 224.0.0.0/4, and odd service names. Previews, both files, impacts and outages all agreed, also when they were read again after later approvals.
- **Callers at once.** In 300 races of two corrections and three approvals, just one approval won, and it applied the revision that it gave. Up to 60 drafts at once were all saved.
- **Repeats and restarts.** Of 480 corrections that were sent again after `kill -9` in mid-load, each counted once. The server also got over losing its database connections.
- **Strangers and disabled accounts,** including writes that were half sent when the account was disabled. None got through.
- **Broken downloads,** by disabling, stopping and killing, over HTTP/1.0 and 1.1. None looked whole.
- **Odd input:** addresses, prefixes, numbers, repeated and unknown fields, ids, queries, titles and account names. A title with U+0000 gets 400 with no field, and changes nothing.
- **The limits.** The largest correction, on the largest set and list, took 0.24 s. With 100 tied candidates and 262,144 groups in use, the impact took 0.5 s and its file 1.3 s. A `moves.csv` of 19 million rows took 22 s.
- **A copy from before corrections,** on the same database. It refused to approve a corrected proposal. A copy from before services wasn't tried.

### For the owner to decide
Each of these could hurt a user, though none counts as a bug. The worst is first. All but 6 and 7 were already named in README.md or NOTES.md.

1. **An author can switch off the outage check alone.** Ann's proposal takes tv's last RP, and Bo's plain approval gets 409 `outage`. She puts an empty list, and the same approval gets 200. When she puts tv back, the proposal shows `"accepted_outage": []`, and its impact is 409 `no_services` for good. Should a change to the list take a second engineer, or an approval need `services_version`?
2. **A preview can say that nothing moves when routers would move a whole range.** With 10.0.0.1 at priority 10 for 224.0.0.0/4, adding 10.0.0.2 at priority 20 for 239.0.0.0/8 previews no moves. That's what SPEC.md asks for, but under RFC 7761 the longer range wins, and all of 239.0.0.0/8 moves. Which rule do your routers follow?
3. **One admin can be both engineers, even after they're disabled.** An admin added two accounts and was then disabled. One account drafted and the other approved, with the passwords that the admin chose. No route lists the accounts, or says who added them.
4. **A file doesn't say which revision it's of.** Revision 1's file had no moves, and revision 2's moved 239.0.0.0/8. Both were named `proposal-ID-moves.csv`, so the change ticket can hold the wrong one with nothing to show it.
5. **Someone with access to the database can change the record.** Postgres let the set's row be deleted and another be inserted. An earlier proposal then showed `open`, but its approval got 409 `stale`. Postgres also let an approved proposal's title be edited.
6. **A repeat is only recognized for a day.** Ann made revision 2 with an `Idempotency-Key`, and then revision 3. With the stored key aged by 25 hours, the first request ran again, and replaced revision 3's changes as revision 4. The ticket gives no time limit.
7. **A service's name or owner can hold a formula after a semicolon.** The owner `a;=1+1;` is accepted, and is written to `impact.csv` without quotes. That's valid CSV, but a spreadsheet that splits on semicolons would get the cell `=1+1`. No spreadsheet was tried.
