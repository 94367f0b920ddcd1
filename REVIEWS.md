# Reviews

## 2027-01-08, of d6eeb83

**No bug found.**

### What I tried, on the built server
- About 10,000 random plans, builds and corrections, with 30 kills among them, against a separate
  model. It compared prices, ties, substitutions, how many keys are missing, `in_use`, `free` and
  every build's lines. Nothing differed.
- Ten callers who built, corrected and deleted at once, with 12 kills. No cap was on two keys, no
  correction was half saved, and no acknowledged build was lost or saved twice.
- Strangers and staff on a member's sets and builds, other lists' cursors, and reused idempotency
  keys. A new password, a removal and corrections, each while builds were searching.
- Edges of widths and quantities, odd Unicode, long ids, and a set with no free caps.
- The largest inputs, shaped to be slow. The worst plan took 2.4 s, a build 0.5 s, 15 builds at once
  12 s, and a correction 0.09 s. Removing an account at all four quotas took under a second.
- Full servers of 112, 160 and 256 MB, restarted while full. Logins, deletions and removals worked.
- A second server on the same data, which is refused, and a journal that was cut short. With half of
  it gone the server refuses to start. With just the last 3 KB gone it starts without those writes,
  and logs only that it dropped an incomplete line.

### For the owner to decide
I saw each of these, and any of them could hurt a user. All but the last two are documented.

1. **A plan never buys a kit twice.** For a board with two A keys, and a kit of one A at 5.00, it says
   that an A is missing. With a kit of two at 90.00 on the shortlist as well, it says to pay 90.00,
   where 10.00 would do. Nothing in the reply hints at that.
2. **A cap that cracks on a board can't be corrected away.** With both of a set's A caps in a build,
   correcting it to one gets 409 `in_use`, which doesn't name the cap or the build. The member has to
   delete the whole build, and can't make it again if its layout has since been removed. This is
   NOTES.md's open question.
3. **Nobody can demote or remove an admin.** Another admin gets 403 for both, and so does removal by a
   new one from ADMIN_NAME. So there's no way to shut out someone who has taken an admin's account.
4. **One account can fill a small server.** About 1,700 of the largest kits, which is within a
   vendor's quota, filled 256 MB, and the next got 507. Anyone may join, and store layouts and sets.
5. **Labels that look alike don't match.** A key `Esc` is called missing when the kit has `ESC`, or
   `Esc` with a zero-width space, so a member may buy a kit that they don't need.
6. **An ISO Enter's overhang isn't checked.** A layout with a key under it is saved, though it can't
   be built.
7. **A former vendor's kits stay listed,** at prices that nobody can update.
8. **A choice that can never be selected is saved,** if it overlaps the only choice of another
   option. NOTES.md allows the overlap, but doesn't mention this result.
9. **Joining, logging in and changing a password don't replay their first reply,** though NOTES.md
   says that a repeated write does. Under the same `idempotency-key`, a second `POST /join` gets 409
   `taken`, `POST /login` gets a new token, and `PUT /me/password` gets 401. So a client that lost the
   first reply may think that it failed, though logging in works. I don't count this as a bug, since
   an owner could well want no token kept for replay. If so, NOTES.md should give the exception.

## 2027-01-08, of 4ded5cd

**No bug found.** The code is the same as in the review above, so I looked where that one didn't.

### What I tried, on the built server
- Data saved by three earlier versions (0fcf711, c7e3183 and 7107e8b), each killed just after a member
  left. Rows, tokens and repeated writes all carried over, and an old build followed a correction.
  Going back to a version without sets is refused, and loses nothing.
- Prices and widths with exponents, extra digits or overflow, duplicate and misspelled fields, nulls,
  deep nesting, odd paths, and odd account names and passwords. No number was silently rounded.
- Paging through layouts, kits, tolerances and sets while rows were added, edited and deleted, with
  kills between pages. No row was skipped or shown twice.
- Up to 64 members planning or building at once, and 48 slow builds on one core. Every build was
  saved once. One of 64 large plans got 429, and the rest took 8 s at most.
- A journal that couldn't grow. A write got 507, while reads, a login and a deletion worked. Writes
  resumed once there was room, and a restart had just what was acknowledged.
- A 112 MB server filled with sessions, and another with 225,000 idempotency keys. Staff could still
  log in, and a removal freed the room.
- Restarting with the same ADMIN settings after that admin left, and after a stranger took the name.
  The account doesn't come back, and the stranger stays a member.
- README.md's example, which gives the answers that it says.

### For the owner to decide
I saw each of these. They add to the nine above.

10. **A stranger at the same address can keep someone from logging in.** After 32 wrong passwords for
    `root`, and with more guesses waiting, the right one got 429. That's the server library's way. But
    behind a proxy everyone has one address unless STET_BEHIND_PROXY is set, which README.md doesn't
    mention.
11. **A new ADMIN_PASSWORD is ignored without warning.** After a restart with one, the old password
    got 200 and the new one 401. README.md says only that the settings add the first admin, so an
    operator may think that they've replaced a leaked password. That takes `PUT /me/password`.
12. **An account's name can look just like another's.** `rоot`, with a Cyrillic о, joined beside
    `root`. Staff have only names to go by in `GET /members`, so they could promote or remove the
    wrong one, and making an admin can't be undone (point 3).
13. **A tie in price can buy the worse kit.** For a key A, with blanks tolerated, a kit with a blank at
    40.00 beat one with an A at 40.00, by coming first on the shortlist. NOTES.md gives that rule.
14. **A plan can draw on more than a build may.** One with 8 sets and a kit was `covered`. Once the
    kit was saved as a ninth set, the build got 400. The member has to merge two sets by hand.
15. **A full server can shut members out.** Once layouts had filled 112 MB, `POST /join` got 503, which
    README.md gives only for large writes. After about 8,000 more logins, members and vendors got 507
    from `POST /login`, so one without a token couldn't delete anything to make room.
16. **Three rules that a user could notice aren't written down.** An account's 21st session ends an
    earlier one. A private set is still in the data files after its owner leaves, for up to a day by
    the store's manual. And a GET's reply can't be edited and sent back in a PUT as it is, since
    fields such as `id` get 400 `unknown_name`.
