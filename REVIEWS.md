# Reviews

## 2027-01-08, of d6eeb83

**No bug found.**

### What I tried, on the built server
- About 10,000 random plans, builds and corrections, with 30 kills among them, against a separate
  model. It compared prices, ties, substitutions, how many keys are missing, `in_use`, `free` and
  every build's lines. Nothing differed.
- Ten callers who built, corrected and deleted at once, with 12 kills. No cap was on two keys, no
  correction was half saved, and no acknowledged build was lost or saved twice.
- Strangers and staff on a member's sets and builds, other lists' cursors, and reused idempotency
  keys. A new password, a removal and corrections, each while builds were searching.
- Edges of widths and quantities, odd Unicode, long ids, and a set with no free caps.
- The largest inputs, shaped to be slow. The worst plan took 2.4 s, a build 0.5 s, 15 builds at once
  12 s, and a correction 0.09 s. Removing an account at all four quotas took under a second.
- Full servers of 112, 160 and 256 MB, restarted while full. Logins, deletions and removals worked.
- A second server on the same data, which is refused, and a journal that was cut short. With half of
  it gone the server refuses to start. With just the last 3 KB gone it starts without those writes,
  and logs only that it dropped an incomplete line.

### For the owner to decide
I saw each of these, and any of them could hurt a user. All but the last two are documented.

1. **A plan never buys a kit twice.** For a board with two A keys, and a kit of one A at 5.00, it says
   that an A is missing. With a kit of two at 90.00 on the shortlist as well, it says to pay 90.00,
   where 10.00 would do. Nothing in the reply hints at that.
2. **A cap that cracks on a board can't be corrected away.** With both of a set's A caps in a build,
   correcting it to one gets 409 `in_use`, which doesn't name the cap or the build. The member has to
   delete the whole build, and can't make it again if its layout has since been removed. This is
   NOTES.md's open question.
3. **Nobody can demote or remove an admin.** Another admin gets 403 for both, and so does removal by a
   new one from ADMIN_NAME. So there's no way to shut out someone who has taken an admin's account.
4. **One account can fill a small server.** About 1,700 of the largest kits, which is within a
   vendor's quota, filled 256 MB, and the next got 507. Anyone may join, and store layouts and sets.
5. **Labels that look alike don't match.** A key `Esc` is called missing when the kit has `ESC`, or
   `Esc` with a zero-width space, so a member may buy a kit that they don't need.
6. **An ISO Enter's overhang isn't checked.** A layout with a key under it is saved, though it can't
   be built.
7. **A former vendor's kits stay listed,** at prices that nobody can update.
8. **A choice that can never be selected is saved,** if it overlaps the only choice of another
   option. NOTES.md allows the overlap, but doesn't mention this result.
9. **Joining, logging in and changing a password don't replay their first reply,** though NOTES.md
   says that a repeated write does. Under the same `idempotency-key`, a second `POST /join` gets 409
   `taken`, `POST /login` gets a new token, and `PUT /me/password` gets 401. So a client that lost the
   first reply may think that it failed, though logging in works. I don't count this as a bug, since
   an owner could well want no token kept for replay. If so, NOTES.md should give the exception.
