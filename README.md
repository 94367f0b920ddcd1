# Keyboard Layouts And Keycaps

An HTTP catalog of keyboard layouts and keycap kits. A member picks a layout, its optional
arrangements, a few kits and the substitutions that they'd put up with. They get the cheapest
combination of those kits with a cap for every key, or else the keys that are missing. A plan can
count the caps that they already own, and a build keeps track of which board those are on.

## Running it

    stet build
    ADMIN_NAME=root ADMIN_PASSWORD='a long password' tmp/main

It listens on 127.0.0.1:8080 and keeps its data in data/. HOST, PORT and DATA change those. The two
ADMIN settings add the first admin, who can do everything in this example:

```sh
api() { curl -s "127.0.0.1:8080$1" -H "Authorization: Bearer $TOKEN" --json "$2"; }
field() { sed -E "s/.*\"$1\":\"([^\"]*)\".*/\1/"; }

TOKEN=$(curl -s 127.0.0.1:8080/login --json '{"name": "root", "password": "a long password"}' | field token)

LAYOUT=$(api /layouts '{"name": "Tiny",
  "keys": [{"x": 0, "y": 0, "width": 1.25, "row": "R4", "label": "Win"}],
  "options": [{"name": "space", "choices": [
    {"name": "whole", "keys": [{"x": 1.25, "y": 0, "width": 4.5, "row": "R4", "label": ""}]},
    {"name": "split", "keys": [{"x": 1.25, "y": 0, "width": 2.25, "row": "R4", "label": ""},
                               {"x": 3.5, "y": 0, "width": 2.25, "row": "R4", "label": ""}]}]}]}' | field id)

KIT=$(api /kits '{"name": "Mods", "shop": "Caps & Co", "price": 24.50, "caps": [
  {"width": 1.25, "row": "R4", "label": "Super"},
  {"width": 2.25, "row": "R4", "label": "", "quantity": 2}]}' | field id)

SUPER=$(api /tolerances '{"name": "Super for Win", "labels": [{"key": "Win", "cap": "Super"}]}' | field id)

# Not covered: Win and the whole space bar are missing.
api /layouts/$LAYOUT/plan '{"kits": ["'$KIT'"]}'

# Covered, for 24.50.
api /layouts/$LAYOUT/plan '{"kits": ["'$KIT'"], "tolerances": ["'$SUPER'"], "choices": {"space": "split"}}'

# Once that kit is bought, the same board costs nothing. A build of it then holds the caps.
SET=$(api /me/sets '{"name": "My mods", "kit": "'$KIT'"}' | field id)
MINE='"sets": ["'$SET'"], "tolerances": ["'$SUPER'"], "choices": {"space": "split"}'
api /layouts/$LAYOUT/plan "{$MINE}"
api /me/builds '{"name": "Desk", "layout": "'$LAYOUT'", '"$MINE"'}'
```

### Changing a password

The settings never change a password. Whenever ADMIN_NAME is set and adds nobody, the server logs
that no admin was added, and that ADMIN_PASSWORD wasn't used. To change one, log in and send this,
which also ends the account's earlier tokens:

```sh
curl -X PUT 127.0.0.1:8080/me/password -H "Authorization: Bearer $TOKEN" \
  --json '{"old_password": "a long password", "new_password": "another long password"}'
```

If an admin's password is lost, or a thief has changed it, take the catalog back instead.

### Taking the catalog back

An admin whom the settings add outranks every appointed admin, and every admin whom the settings
added earlier. Appointed admins are equals, and so are all those saved before admins were ranked.
Each shows the role `admin`. If an admin's account is stolen:

1. Restart the server with a new ADMIN_PASSWORD, and an ADMIN_NAME that no member has and that the
   settings never gave before. Any other name adds nobody, and changes nobody's standing.
2. Log in as the new admin with `POST /login`, and find the account's `id` in `GET /members`.
3. Demote it with `PUT /members/:id/role` and `{"role": "member"}`. Or shut it out altogether with
   `DELETE /members/:id`, which also deletes its layouts, kits, sets and builds.
4. Go through `GET /members` again, and do the same for anyone whom the thief appointed, until none
   is left.

## Routes

| Route | Who | What |
|-|-|-|
| `POST /join`, `POST /login` | anyone | Take `name` and `password`, and return the account's `id`, `name` and `role`, and a bearer `token` |
| `GET /me`, `POST /logout`, `DELETE /me` | member | Their id and role, logging out, and leaving. The only admin can't leave, and gets 409 `last_admin` |
| `PUT /me/password` | member | Takes `old_password` and `new_password`, and replies as `/login` does. All earlier tokens stop working |
| `GET /members` | moderator | Each account's `id`, `name` and `role`, in pages like the lists below |
| `PUT /members/:id/role` | moderator | Sets the `role` of someone below the caller to `member` or `vendor`. An admin may also give `moderator` or `admin` |
| `DELETE /members/:id` | moderator | Removes someone below the caller, as if they had left. Their layouts, kits, sets and builds go, and their tolerances stay |
| `GET /layouts`, `/kits`, `/tolerances` | anyone | A page of `items`. Takes `?limit=`, and `?from=` with the last page's `next` |
| `GET /layouts/:id`, `/kits/:id`, `/tolerances/:id` | anyone | The whole of one |
| `POST /layouts` | member | Defines a layout |
| `POST /kits` | vendor | Lists a kit |
| `PUT /layouts/:id`, `/kits/:id` | its owner | Replaces it, from a body like the POST's |
| `DELETE /layouts/:id`, `/kits/:id` | its owner, or a moderator | Removes it |
| `POST /tolerances`, `PUT` or `DELETE /tolerances/:id` | moderator | Defines acceptable substitutions |
| `POST /layouts/:id/arrangement` | anyone | The `keys` for some `choices` |
| `POST /layouts/:id/plan` | member | What to buy, given `kits`, `sets` or both, and optionally `choices` and `tolerances` |
| `POST /me/sets` | member | Saves caps that they own. Takes a `name`, and either `caps` or the id of a `kit` to copy |
| `PUT /me/sets/:id` | its owner | Corrects it, from a body like the POST's, and keeps its id. Gets 409 `in_use` if that would lose a cap that a build holds |
| `POST /me/builds` | member | Puts their free caps on a board and holds them, or gets 409 `not_covered`. Takes a `name`, a `layout` and `sets`, and optionally `choices` and `tolerances` |
| `GET /me/sets`, `/me/builds` | member | A page of their own, with `id` and `name` |
| `GET /me/sets/:id` | its owner | Its `caps`, and how many of each line are `free` |
| `GET /me/builds/:id` | its owner | Its `layout`, and its `assignments` in a plan's form |
| `DELETE /me/sets/:id` | its owner | Removes it, or gets 409 `in_use` while a build holds any of its caps |
| `DELETE /me/builds/:id` | its owner | Removes it, and frees its caps |
| `GET /healthz` | anyone | Whether the server is up |

Each role includes those before it. A refusal has an `error` code, a `message`, and often the `field`
at fault. Overlapping keys get 422 `overlap`.

- **Keys and caps** are measured in units, where a letter key is 1 by 1, to three decimal places.
  `x` and `y` are a key's top left corner. `height` and a cap's `quantity` default to 1.
- **An option** takes its first choice unless `choices` names another.
- **A tolerance** has `labels` and `rows`, which are lists of `{"key": …, "cap": …}`. Each lets a key
  that asks for the first take a cap that has the second. A side that's left out stands for
  anything, so `{"cap": ""}` accepts blank caps, and `{}` accepts any.
- **A shortlist,** which is a plan's `kits`, may name a kit more than once. Each mention is one copy
  that may be bought, and the reply's `kits` has an entry for each copy bought, in the shortlist's
  order. A kit that's named once is bought once at most, so name it twice if two might do.
- **A plan's** `result` is `covered` or `not_covered`. The first has the `total`, the `kits` to buy,
  and `assignments`. Each of those has a `key`, its `cap` (with its `kit` or its `set`, and its
  `line` in that one's `caps`, from 0), and what's `substituted`. The second has the `missing` keys.
- **Sets and builds** are private, even from staff. Someone else's gets 404 in a path, and 422
  `unknown_set` in `sets`. A build can't be edited, and one of an unknown layout gets 422
  `unknown_layout`.
- **A correction** may add, drop, change or reorder a set's lines. Builds keep their caps, and show
  the `line` that each is now on. To drop or change a cap that a build holds, delete the build first.
- **A 409 `in_use`** has `builds`, with the `id` and `name` of each build in the way, in the order of
  `GET /me/builds`. For a deletion, those hold any of the set's caps. For a correction, they hold
  from that set a cap of which it would have too few.

## Limits

- A layout has at least one fixed key, and up to 300 keys in all, in up to 50 options of 20 choices.
  A kit or a set has up to 500 caps, and a tolerance 200 substitutions of each kind.
- A key is one unrotated rectangle, whose height has to match its cap's. Enter an ISO Enter as its
  1.25×2 body, with a row shape of its own. Its overhang isn't checked for overlap.
- Labels that differ in case, or by an invisible character such as a zero-width space, don't match.
- A plan takes up to 16 kits and sets together, of which at most 8 are kits, counting each mention.
  It takes up to 50 tolerances, and about two seconds at those limits.
- A build takes 1 to 16 sets, and about half a second at the limits. Builds that are sent at once from
  the same sets search again as each is saved, so 15 of the largest take about ten seconds. Each
  takes about 70 MB meanwhile, and one that finds no memory gets 500 and holds nothing.
- A kit counts in a build once it's saved as a set, and each copy's set counts toward the 50 below.
- A correction takes under a tenth of a second, even if it moves caps of 50 of the largest builds.
- Prices are all in one currency, without shipping.
- Anyone may join, as a member. Staff appoint vendors. A forgotten password can't be reset.
- One account can have 200 layouts, 2,000 kits, 50 sets and 50 builds, so a few accounts can fill a
  small server's memory. Writes that add data then get 507, or sometimes 503 if they're large, until
  staff remove an account. Give the server at least 112 MB (STET_MEMORY), or they may be unable to
  log in then.

## What's proved, and what isn't

**Proved of a plan.** Each mention on the shortlist counts here as a kit of its own. Buying more
copies than were named might cover a board that the plan doesn't, or cost less.
- It uses the layout's fixed keys and those of each selected or default choice, and just the kits,
  sets and tolerances that were named.
- There's no plan if the selected keys overlap, or if the request names something that doesn't exist
  or someone else's set. The planner refuses nothing else.
- It counts as free just those of the member's caps that none of their builds holds.
- It never says that keys are missing if the kits and the free caps can cover the board.
- The kits that it says to buy cover the board, together with the free caps. They have the catalog's
  ids, names, shops and prices, and the total is the sum of those prices.
- No cheaper combination of the shortlisted kits would do. A tie goes to fewer kits, and then to the
  earlier ones.

**Proved of a build:** it isn't refused as `not_covered` if its sets' free caps can cover the board,
even if they changed while it was being worked out.

**Proved of layouts and saved data:**
- An arrangement has just the fixed and selected keys, and no two of them overlap. Keys that are
  apart aren't refused as overlapping.
- Whatever the route, a layout isn't saved if its default arrangement overlaps, if a choice overlaps
  itself or a fixed key, or if it has over 300 keys. Nor is one that has no fixed key, repeats an
  option's or a choice's name, or is over another limit. No other layout is judged invalid.
- Whatever the route, only its owner saves a layout or a kit, and only they or a moderator remove
  it. Only a vendor saves a kit, and only a moderator changes a tolerance.
- Whatever the route, only its owner adds, changes or removes a set or a build, short of staff
  removing their account. Nothing in a saved build changes but its caps' line numbers.
- An accepted correction replaces one existing set's name and caps. It changes no other set, and adds
  or removes no build. One that's refused as unknown or `in_use` changes nothing.
- Each build that's found to be in the way of a member's correction or deletion is that member's own,
  with its saved name. That the 409 shows just those, and leaves none out, is only tested.
- Clearing up after a removed account deletes all of its layouts, kits, sets and builds, nobody
  else's, and no tolerance. That this happens whenever someone leaves or is removed is only tested.

**Checked on every call:**
- An unproved library picks which cap goes on which key. Its answer is checked, and a wrong one would
  get a 500. It's proved that once the check has passed:
  - In a `covered` plan or a new build, every key has a cap to itself. That's a free cap of a named
    set, or one from a copy of a kit that the plan buys.
  - Each cap has exactly its key's width and height, and differs in row shape or label only as a
    picked tolerance allows. The cap is described as it is, and each substitution is named.
  - In a `not_covered` plan, the missing keys are keys of the board, and the shortlist and the free
    caps can cover all the others at once.
- Whatever the route, a change is refused if it would leave a member's builds with more caps of a
  line than the set has, with a cap that differs from its line's, or with one from a set that's gone
  or isn't theirs.
- The quotas of layouts, kits, sets and builds are checked at every change.
- So is the rule that only an admin gives the role `moderator` or `admin`.
- So is the rule that nobody gets a rank which the settings' next admin wouldn't outrank.

**Where the proofs stop:**
- They don't show that a route accepts a good request, or that a write saves what was sent. That's
  only tested, for plans, builds and corrections as for the rest.
- They say nothing of a call that panics, or runs out of time or memory. A server that's short of
  memory can refuse a large plan with 503 or 507.
- They trust the server library's sign-in and store, and Stet's other libraries, including the one
  that says which spellings are the same text.
- The rules for saved data apply as it's written. What was saved before a rule existed isn't checked.

**Only tested:**
- That the library's assignment passes the check and has the fewest substitutions, and that the
  fewest keys are called missing. These are compared with a search of every assignment, on drawn
  boards of four keys, with four kits, or with up to three kits and two sets.
- The HTTP side: reading and writing JSON, each refusal's status and code, that a route shows what
  was saved, that an arrangement is of the layout that was named, the lists' pages, and the 429 past
  16 open requests.
- That nobody else can read or list a member's sets and builds, or build from those sets.
- That a correction gets `in_use` just if it has too few of a held cap, which builds are in the way,
  and that held caps stay on their lines where they can. Drawn sets are compared with a plain count.
- Who may list the members, change whose role and remove whom, and that the last admin can't leave.
  Drawn runs of role changes, removals, leaving and restarts are compared with a plain model.
- That a new ADMIN_NAME takes the catalog back, after any such run, after faults as it's added, and
  on a built server whose memory is full.
- That a start whose ADMIN_NAME adds nobody says so, and that no start logs the password.
- That the sets and kits of a `covered` plan make a build, for each number of both that a plan takes.
- That a removal or a new password shuts out the old password and tokens.
- That a repeated write gets its first reply, and that little is stored for that. Joining, logging in
  and changing a password are exceptions, and don't get their first reply again.
- Races between edits, corrections, deletions, plans, builds, changes of role or password, logins,
  removals and leaving.
- That what was acknowledged outlasts crashes, power cuts and disk faults. That's simulated for a
  new layout, set or build, a changed price, a correction together with its builds' lines, each kind
  of deletion, a change of role or password, a removal and leaving.
- That the built server saves the largest layouts, kits, sets and tolerances, and plans, builds
  and corrects with them within ten seconds.
- That a removal works while the built server's memory is full, and frees the room.
