# Reviews

## 2027-01-07, after corrections (c9f256e)
**No bug found.**

What was tried, on the built server and Postgres:
- **A separate model,** over 250 random proposals with up to three corrections each, sent to two copies. They had ties in priority and in hash, both ends of 224.0.0.0/4, and odd service names. Previews, both files, impacts and outages all agreed, also when they were read again after later approvals.
- **Callers at once.** In 300 races of two corrections and three approvals, just one approval won, and it applied the revision that it gave. Up to 60 drafts at once were all saved.
- **Repeats and restarts.** Of 480 corrections that were sent again after `kill -9` in mid-load, each counted once. The server also got over losing its database connections.
- **Strangers and disabled accounts,** including writes that were half sent when the account was disabled. None got through.
- **Broken downloads,** by disabling, stopping and killing, over HTTP/1.0 and 1.1. None looked whole.
- **Odd input:** addresses, prefixes, numbers, repeated and unknown fields, ids, queries, titles and account names. A title with U+0000 gets 400 with no field, and changes nothing.
- **The limits.** The largest correction, on the largest set and list, took 0.24 s. With 100 tied candidates and 262,144 groups in use, the impact took 0.5 s and its file 1.3 s. A `moves.csv` of 19 million rows took 22 s.
- **A copy from before corrections,** on the same database. It refused to approve a corrected proposal. A copy from before services wasn't tried.

### For the owner to decide
Each of these could hurt a user, though none counts as a bug. The worst is first. All but 6 and 7 were already named in README.md or NOTES.md.

1. **An author can switch off the outage check alone.** Ann's proposal takes tv's last RP, and Bo's plain approval gets 409 `outage`. She puts an empty list, and the same approval gets 200. When she puts tv back, the proposal shows `"accepted_outage": []`, and its impact is 409 `no_services` for good. Should a change to the list take a second engineer, or an approval need `services_version`?
2. **A preview can say that nothing moves when routers would move a whole range.** With 10.0.0.1 at priority 10 for 224.0.0.0/4, adding 10.0.0.2 at priority 20 for 239.0.0.0/8 previews no moves. That's what SPEC.md asks for, but under RFC 7761 the longer range wins, and all of 239.0.0.0/8 moves. Which rule do your routers follow?
3. **One admin can be both engineers, even after they're disabled.** An admin added two accounts and was then disabled. One account drafted and the other approved, with the passwords that the admin chose. No route lists the accounts, or says who added them.
4. **A file doesn't say which revision it's of.** Revision 1's file had no moves, and revision 2's moved 239.0.0.0/8. Both were named `proposal-ID-moves.csv`, so the change ticket can hold the wrong one with nothing to show it.
5. **Someone with access to the database can change the record.** Postgres let the set's row be deleted and another be inserted. An earlier proposal then showed `open`, but its approval got 409 `stale`. Postgres also let an approved proposal's title be edited.
6. **A repeat is only recognized for a day.** Ann made revision 2 with an `Idempotency-Key`, and then revision 3. With the stored key aged by 25 hours, the first request ran again, and replaced revision 3's changes as revision 4. The ticket gives no time limit.
7. **A service's name or owner can hold a formula after a semicolon.** The owner `a;=1+1;` is accepted, and is written to `impact.csv` without quotes. That's valid CSV, but a spreadsheet that splits on semicolons would get the cell `=1+1`. No spreadsheet was tried.

## 2027-01-07, a second look (be17e53)
**No bug found.**

What was tried, on the built server and Postgres, where the review above didn't look:
- **Upgrades,** from copies built before services (b5d491e) and before admins were ranked (7436edd). Their proposals, files, sessions and repeats carried over. Beside a new copy, neither could approve an outage or a corrected proposal. In 40 races of an old copy's approval with the first list, each approval was whole or not made.
- **Running it as README.md says.** Its examples for proposals, services and corrections gave the replies and files that it shows. It also answered with the proxy's settings and headers, though no real proxy was used. It gave the same replies after `pg_dump` and a restore, and with another time zone, date style and client encoding set on the database.
- **One `Idempotency-Key` used again** for another proposal, body, route, session or engineer, after a refusal, after a new password, and 30 times at once. None counted twice or got another request's reply.
- **An approval's terms** under five content types, chunked, compressed and malformed. Terms in a body were always obeyed or refused.
- **Many readers.** Up to 120 downloads at once each had the full length, and so did one that paused for 45 s. One that paused for 75 s broke off with an error. Forty impacts of 262,144 groups at once, with 100 tied candidates, took 5 s at most. A `moves.csv` of 13 GB took 217 s, with the server at 25 MB.
- **Many writers.** Eight copies started together on an empty database, and took 1,200 drafts with racing approvals. A copy that was frozen in mid-write held up another's write for 3 s. Twelve corrections at once, each of 25,000 ranges, all counted.
- **Accounts.** Each of the 26 odd names that it accepted could be disabled. In 25 races of a login with a new password or a disabling, no session outlived either.
- **Lists and names.** Paging `/proposals` during new drafts lost and repeated nothing. Services named `none`, `{service}`, `tv` with a trailing space, or `é` in its two spellings stayed apart in `impact.csv` and in outages.

### For the owner to decide
These are in addition to the seven above. Each could hurt a user, though none counts as a bug, and the worst is first. README.md or NOTES.md already names the rules behind 1 to 3.

1. **A group that isn't listed can lose its RP with no warning.** With just tv listed, at 232.1.1.1, a proposal cut the only RP from 224.0.0.0/4 down to 232.0.0.0/8. The impact said `"moved": 0`, and a plain approval got 200. Only the preview and `moves.csv` show that all other groups lose their RP. Should the impact count those too?
2. **Accepting an outage by name accepts one of any size.** Ann widened tv from one group to 65,536. Bo's `{"accept_outage": ["tv"]}` then got 200, and all of them lost their RP. Should `accept_outage` need `services_version`?
3. **A proposal from a stolen account can't be withdrawn.** After its author was disabled, it still showed `open`, with no sign of that, and its approval got 200. The only way to close it is to approve another, which makes every open proposal stale.
4. **Terms in an approval's URL are ignored.** With the list at version 2, the body `{"services_version": 1}` got 409 `services_changed`, but `/approve?services_version=1` got 200. README.md only offers the body, though an unknown field there is refused.
5. **Downloading again with README.md's command keeps the old file.** After a correction, `curl -OJ` won't replace `proposal-ID-moves.csv`. It says only "Failed writing header", exits with 23, and leaves revision 1's moves under that name. This adds to 4 in the list above.
6. **"Any number of copies" depends on Postgres's `max_connections`.** A busy copy keeps 16 connections. At the default of 100, the seventh gave a 503, and the eighth wouldn't start, and said why. README.md doesn't mention `SQL_POOL`, which lowers that.
7. **A download that finds no moves can be silent for minutes,** which a proxy may time out. With 138.0.0.0 to 138.0.0.98 tied over 224.0.0.0/4 and a 32-bit mask, adding 10.0.0.1 to the tie moves nothing. Its `moves.csv` sent no byte for 119 s, and its preview was 5,342 empty pages. Both were right, and a real network is unlikely to have such a set.
