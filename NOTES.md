# Notes

## Open questions
- What should giving `admin` do to an admin whom the settings added? The ticket doesn't say. It changes
  nothing, so that a request that looks harmless can't lower them unseen. One who is demoted and then
  made an admin again counts as appointed.

## What must always hold
1. Every key of my board gets a cap, and one physical cap never covers two keys. A cap of mine is
   never on two keys, in one build or across several, and a plan never counts on one that a build
   holds.
2. A cap is exactly as wide as its key. Its row shape and label are the key's too, unless a
   tolerance that I picked allows the difference.
3. If my shortlisted kits and the free caps of the sets that I named can cover the board, I'm never
   told that they can't.
4. No cheaper combination of the copies that I shortlisted would have covered it, together with
   those caps.
5. A layout whose selected keys overlap is refused.
6. Nobody else can edit my layouts, kits or prices, and only moderators say which substitutions
   are acceptable.
7. What the service said it saved is still there after a crash.
8. My account is removed only by me, or by staff who outrank me, and nobody else's layouts, kits,
   sets or builds go with it.
9. Once I'm told that an account is removed or a password changed, the old password and tokens no
   longer get in, even after a crash.
10. Only an admin makes a moderator or an admin, and a catalog that has an admin is never left
    without one. Whoever runs the server can take the catalog back from any admin.
11. Nobody else can see, use, correct or remove my sets or builds, short of removing my account. A
    refusal never names anyone else's build.
12. A saved set changes only when I correct it, and a saved build is never rearranged: each key
    keeps its cap. Editing or removing a layout, kit or tolerance changes neither, and is never
    refused because of one.
13. A correction is saved whole or not at all.

## Other rules
- Anyone may join, as a member, and only the quotas limit what an account stores. A forgotten
  password can't be reset.
- Staff appoint vendors.
- Prices are in one currency, without shipping.
- Each mention of a kit on a shortlist is one copy that may be bought, and counts as a kit of its own
  for the total, the ties and the missing keys. A set that's named twice gets 400.
- A layout needs a fixed key.
- A key is one unrotated rectangle whose height must match, so an ISO Enter's overhang isn't checked
  for overlap.
- Labels and row shapes are free text. Those that differ in case or by an invisible character don't
  match. But Unicode's spellings of one text do (NFC), as Ö does an O with two dots. Each is saved
  and shown as it was sent. One with a space at either end is refused.
- A substitution goes one way, and two don't chain. A cap whose row shape and label both differ needs
  both to be allowed, by the same tolerance or by two.
- Among combinations of the same price, the one with fewer kits wins, and then the one with the
  earliest kit on the shortlist that the other lacks. Substitutions play no part in that.
- From my free caps and the kits that it buys, a plan uses the fewest substitutions, and so does a
  build. A row shape and a label count as one each. Where a cap of mine and a bought one fit equally
  well, either may be used.
- The missing keys are as few as can be left bare with my free caps and every shortlisted kit, and
  the other keys can all be covered at once. Where keys compete for a cap, the one that it fits best
  gets it, other things being equal.
- A layout isn't saved if its default arrangement overlaps, or if a choice overlaps itself or a fixed
  key. Other choices of different options may overlap, and are refused only when selected together.
- Keys that only touch don't overlap.
- A plan isn't saved, holds nothing, and uses the catalog and my caps as they are at one moment. An
  unknown kit, set, tolerance, option or choice gets 422, and is never skipped.
- A build is made from the layout, the tolerances and my free caps as they are when it's saved. It
  keeps its layout's id, even once that layout is gone.
- A set that a build named, but took no cap from, can be deleted.
- In a correction, caps are the same if their width, height, row shape and label match, whatever a
  build's tolerances were. It needs as many of each as builds hold, on any lines, or it gets 409
  `in_use`.
- `in_use` names each build in the way once, oldest first. For a deletion, those hold any of the set's
  caps. For a correction, they hold from that set a cap of which it would have too few, even if
  deleting just one of them would do.
- A held cap keeps its `line` if that still has such a cap for it, with older builds first. Otherwise
  it takes the first line that has one to spare. Nothing else in its build changes, even a spelling.
- A correction's body is judged before its id, so a bad one gets 400 or 422 even for an unknown set.
- Two sets or two builds may share a name, and a kit may be copied to several sets.
- Of two edits to the same thing, the later one wins.
- A write that repeats an `idempotency-key` header within a day isn't done again, and gets the first
  reply. An account can use 100,000 keys a day, and each takes under 1 KB, whatever was saved.
- Staff can change the role only of someone below them. So a moderator makes and unmakes vendors,
  only an admin demotes a moderator, and nobody demotes themselves, an equal or a superior.
- An admin whom the settings add outranks every appointed admin, and those whom the settings added
  earlier. Appointed admins are equals.
- A name that the settings gave while a member had it is used up, even once that member has left.
- A write that's still arriving when its sender is demoted isn't saved. It gets 403, or 503 if it
  took over 3 s.
- A former vendor's kits stay listed. They can withdraw them, but not edit them.
- An account that leaves or is removed takes its layouts, kits, sets and builds with it, within a
  few seconds, but not the tolerances that it defined. Its name is free, and whoever takes it
  inherits nothing.
- Leaving needs the member's `password` if they logged in more than ten minutes ago.
- Staff can remove an account even while the server refuses layouts with 507, and that frees its
  room. Removing oneself, an equal or a superior gets 403, and an unknown id 404.
- A change of password ends all earlier tokens. A wrong old password gets 403, and a new one that
  `/join` would refuse gets 400, as does the member's name in any case. Neither changes anything.
- A label or a row shape has up to 64 bytes, and a name 200. A body of over 1 MiB gets 413.
- A list that's given a `from` which it didn't issue starts at its first page.
- Going over a quota gets 409, and more than 16 requests at once from one account get 429. Routes
  that anyone may call aren't counted.
