# Notes

## What must always hold
1. Every key of my board gets a cap to itself. One physical cap never covers two keys, in a plan, in
   a build or across my builds, so a plan never counts on a cap that a build holds.
2. A cap is exactly as wide as its key. Its row shape and label are the key's too, unless a
   tolerance that I picked allows the difference.
3. If the copies that I shortlisted and the free caps of the sets that I named can cover the board,
   I'm never told that they can't, or to buy a combination that costs more than it has to.
4. A layout whose selected keys overlap is refused.
5. Nobody else can edit my layouts, kits or prices, and only moderators say which substitutions
   are acceptable.
6. Nobody else can see, use, correct or remove my sets or builds, short of removing my account. A
   refusal never names anyone else's build.
7. A saved set changes only when I correct it, and that's saved whole or not at all. A saved build is
   never rearranged: each key keeps its cap. Editing or removing a layout, kit or tolerance changes
   neither, and is never refused because of one.
8. My account is removed only by me, or by staff who outrank me, and nobody else's layouts, kits,
   sets or builds go with it.
9. Once I'm told that an account is removed or a password changed, the old password and tokens no
   longer get in.
10. Only an admin makes a moderator or an admin, and a catalog that has an admin is never left
    without one. Whoever runs the server can take the catalog back from any admin.
11. Whatever the service said that it saved, changed or removed stays so after a crash.

## Other rules

### Accounts
- An account's name has up to 64 bytes. One that's longer, ends in a space or has a zero-width space
  gets 400 `bad_name`. One that differs from another's only in case gets 409 `taken`.
- An account has up to 20 tokens, counting the one from joining, and a further login ends an earlier
  one. Logging out ends just the token that it was sent with.
- In a change of password, a wrong old one gets 403. A new one that `/join` would refuse gets 400, as
  does the member's name in any case. Neither changes anything.
- Leaving needs the member's `password` if they logged in more than ten minutes ago.
- What goes with an account that leaves or is removed is gone within a few seconds. Its name is
  free, and whoever takes it inherits nothing.

### Roles
- Staff who change the role of, or remove, themselves, an equal or a superior get 403. An unknown id
  gets 404.
- Giving `admin` to an admin changes nothing. One who is demoted and made an admin again counts as
  appointed.
- A name that the settings gave while a member had it is used up, even once that member has left.
- A write that's still arriving when its sender is demoted isn't saved. It gets 403, or 503 if it
  took over 3 s.
- A former vendor's kits stay listed. They can withdraw them, but not edit them.

### Layouts and caps
- Keys that only touch don't overlap. Choices of different options may overlap, unless both are
  defaults, and get 422 `overlap` only when they're selected together. So a choice that overlaps
  another option's only choice is saved, though it can never be selected.
- A label or a row shape is free text of up to 64 bytes. A shop, or any name but an account's, has up
  to 200. Each is saved and shown as it was sent, and is refused if it has a space at either end.
- Unicode's spellings of one label or row shape match (NFC), as Ö does an O with two dots.
- A substitution goes one way, and two don't chain. A cap whose row shape and label both differ needs
  both to be allowed, by the same tolerance or by two.

### Plans and builds
- A plan isn't saved and holds nothing. It uses the catalog and my free caps as they are at one
  moment, and a build uses them as they are when it's saved.
- An unknown kit, set, tolerance, option or choice gets 422, and is never skipped.
- Of two combinations with the same price and as many kits, the one with the earliest kit on the
  shortlist that the other lacks wins. Substitutions play no part in a tie.
- From my free caps and the kits that it buys, a plan uses the fewest substitutions, and so does a
  build. A row shape and a label count as one each. Where a cap of mine and a bought one fit equally
  well, either may be used.
- The missing keys are as few as can be left bare with my free caps and every shortlisted kit. Where
  keys compete for a cap, the one that it fits best gets it, other things being equal.
- A build keeps its layout's id, even once that layout is gone.

### Sets
- Two sets or two builds may share a name, and a kit may be copied to several sets. But a plan or a
  build that names one set twice gets 400.
- In a correction, caps are the same if their width, height, row shape and label match, whatever a
  build's tolerances were. It needs as many of each as builds hold, on any lines. If it has too few,
  `in_use` names each build in the way once, oldest first, even if deleting just one would do.
- A held cap keeps its `line` if that still has such a cap for it, with older builds first. Otherwise
  it takes the first line that has one to spare. Nothing else in its build changes, even a spelling.
- A correction's body is judged before its id, so a bad one gets 400 or 422 even for an unknown set.

### Requests
- A body with a field that its route doesn't take gets 400 `unknown_name`, and changes nothing. So a
  kit that was read has to lose its `id` and `owner` before it's sent back in a PUT.
- Of two edits to the same thing, the later one wins.
- A write that repeats an `idempotency-key` header within a day isn't done again, and gets the first
  reply. But a repeated `/join` gets 409 `taken`, a `/login` another token that works as well, and a
  change of password 401. An account can use 100,000 keys a day, and each takes under 1 KB.
- A list that's given a `from` which it didn't issue starts at its first page.
- A body of over 1 MiB gets 413, and going over a quota gets 409. More than 16 requests at once from
  one account get 429, not counting those to routes that anyone may call.
