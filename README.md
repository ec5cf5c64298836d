# Protected template edit requests

An HTTP service that expands encyclopedia pages before and after a proposed template edit, groups
the differences, and scales review to their reach.

## Running it

    stet build
    ADMIN_NAME=admin ADMIN_PASSWORD='a long password' tmp/main

| Setting | Default | Meaning |
|-|-|-|
| `ADMIN_NAME`, `ADMIN_PASSWORD` | | Creates the first administrator |
| `WIDE_PAGES` | 100 | A change that affects this many pages is wide |
| `WAITING_PERIOD` | 24h | How long each group of a wide change waits |
| `HOST`, `PORT`, `DATA` | 127.0.0.1, 8080, data | Where it listens, and the folder for its data |

Each open request keeps its affected list in memory, at about 135 MB for a million entries. No quota
covers that: one member's 50 requests, each affecting 100,000 pages, take about 700 MB until they're
decided. Nor does one cover groups, which take about 1 KB each and are kept after the decision.

Here Ann writes a page and proposes the template that it calls, and the administrator reviews it:

```sh
url=http://127.0.0.1:8080
field() { sed "s/.*\"$1\":\"\([^\"]*\)\".*/\1/"; }
as() { token=$1; shift; curl -s -H "Authorization: Bearer $token" "$@"; echo; }
ann=$(curl -s $url/join --json '{"name":"ann","password":"her own password"}' | field token)
admin=$(curl -s $url/login --json '{"name":"admin","password":"a long password"}' | field token)

as $ann -X PUT $url/pages/Paris --json '{"text":"Paris has {{People|2 million}}."}'
id=$(as $ann $url/requests --json '{"template":"People","text":"{{{1}}} people","summary":"New"}' | field id)

as $admin $url/requests/$id               # its groups, and what blocks it
as $admin $url/requests/$id/pages         # the affected list
as $admin $url/requests/$id/pages/Paris   # one page, both ways
as $admin $url/requests/$id/accept --json '{"kind":"replaced","version":1}'
as $admin -X POST $url/requests/$id/approve
as $ann $url/pages/Paris                  # Paris has 2 million people.
as $admin $url/templates/People/revert --json '{"from":1,"to":0,"summary":"Too soon"}'
```

## Markup

| Write | For |
|-|-|
| `{{Name\|first\|size=big}}` | A call. Arguments without a name are 1, 2 and so on |
| `{{{size}}}`, `{{{size\|small}}}` | A parameter, and one with a default |
| `{{#if: test \| then \| else }}` | A test for text that isn't blank. The last part is optional |
| `{{#ifeq: a \| b \| then \| else }}` | A test for equal texts |
| `[[Paris\|the capital]]` | A link, which is kept as it's written. Its bars don't divide the braces around it |
| `<nowiki>{{</nowiki>` | Text that isn't markup |

Each `]]` closes the nearest open `[[` within the same braces, and one that's never closed there is
plain text. Only brackets as written count, outside `<nowiki>`. Calls, parameters and conditions
work inside a link. If links would leave a condition with no branch, all of its own bars divide it.

A page is `too_large` if expanding it takes more than any of these:
- 1,200,000 calls, parameters and conditions, or 3,000,000 arguments. Untaken branches don't count.
- 2,000,000 bytes of text. That's the page and each template that it calls, once each, and all that
  they produce, even for an argument or a test. Produced text counts once, however many calls it
  comes out through, and again for each parameter that repeats it.
- Calls 40 deep.

## Routes
A member is an `editor`, a `reviewer` or an `administrator`, and each role includes the ones before
it. Bodies are JSON, and an error has a code in `error` and a `message`. A list has `items`, and a
`next` to send as `?from=` if there are more. It takes a `limit` of up to 200. Send a slash in a
name as `%2F`.

| Route | Who | Body, or what it does |
|-|-|-|
| `POST /join`, `POST /login` | anyone | `name`, `password`. Returns an `id` and a bearer `token` |
| `POST /logout`, `GET /members/:id` | editor | |
| `PUT /members/:id/role` | administrator | `role` |
| `GET /pages/:title` | anyone | Its text, as written and expanded |
| `PUT /pages/:title` | editor | `text` |
| `POST /pages/:title/move` | editor | `to`, a title that no page has. It keeps its text and `revision`, and leaves no redirect |
| `GET /templates/:name`, `…/history` | anyone | Its text, or a list of its revisions |
| `POST /templates/:name/revert` | administrator | `from` (the latest revision), `to`, `summary`. Returns its review |
| `POST /requests` | editor | `template`, `text`, `summary`, and optionally `from` |
| `GET /requests?status=` | editor | Lists those that are `open` (the default), `approved`, `rejected` or `withdrawn` |
| `GET /requests/:id` | editor | Its `group_count`, first 100 `groups`, `reviewers_needed`, `waits_until` and `blocked_by` |
| `GET /requests/:id/groups` | editor | Lists all of its groups |
| `GET /requests/:id/text` | editor | The template before and after |
| `GET /requests/:id/pages` | editor | The affected list, with each page's `kind` and `group`. `?kind=` or `?group=` lists just those |
| `GET /requests/:id/pages/:title` | editor | A page before and after, its `group`, and its `changes`, each with its `line` in the old text |
| `POST /requests/:id/accept` | reviewer | `groups`: the `id` and `version` of 1 to 200 that they looked at. It accepts all or none |
| `POST /requests/:id/approve`, `…/reject` | reviewer | Approval publishes the text |
| `POST /requests/:id/withdraw` | its author | |

A proposal is written against one revision, which it shows as `from`. That's the latest unless it
names another, and 0 means no template. While the template's text differs from that revision's, the
proposal is `outdated`, and making or approving it gets 409 with that code. Only texts count, so a
revert to that text ends it. An empty text isn't the same as no template.

Open requests list a moved page under its new title at once. Reviewers read a group by its titles,
so the move counts as altering the page there: its group has to be accepted again, though its wait
runs on, and the other groups stand. A move gets 400 `bad_name` if no new page could have the title
`to`, then 404 `not_found` if there's no such page, and then 409 `title_taken`.

A large preview is made in the background, at about 10,000 ordinary pages a second. Until it's done,
`blocked_by` is `preview_pending`, the groups are provisional, and reading the affected list,
accepting and approving get 409 with that code. A request that's rejected or withdrawn in that time
shows `"provisional": true` from then on, and no other has that field. Authors share the time for
previews equally, however many requests each has pending.

An approval or a revert starts the previews of its *related* requests again. A request is related if
some page may call both templates, directly or through others, before or after either edit. The rest
stay ready, or go on from where they were. So that nothing holds up a revert, the search for them is
limited, and past the limit every request counts as related. It can read about 750,000 pages, or 10
million calls in pages and proposals, or 50,000 ordinary templates. Any 100,000 pages of 1 KB fit.

## Groups
A group is the pages that have one kind and one pattern. A page has the first kind that fits it:

| Kind | After the edit, the page |
|-|-|
| `too_large` | is too large to expand. This blocks approval |
| `new_loop` | has a template loop that it didn't have. This blocks approval |
| `repaired` | has lost a loop, or is no longer too large |
| `blanked` | is blank |
| `unresolved` | shows more missing templates or parameters. Text that only looks like one, such as a link to a template, doesn't count |
| `spacing` | has the same words and punctuation |
| `added`, `removed` | has only gained some, or only lost some |
| `replaced` | differs in any other way |

One more group, `possible_loop`, blocks approval too. Its pages aren't affected, since they're too
large to expand both ways, but the edit may give them a loop. `?kind=possible_loop` lists them.

A page's pattern is the set of words that it has fewer of after the edit, and the set that it has
more of. A word is a run of letters and digits, or any other single character but a space, and case
counts. One that's in neither template text counts as `(other)`, so pages' own figures don't split a
group. Both sets are empty unless the page expands to text both ways.

So if an edit changes "km2" to "sq km" on 5,000 pages and also drops a figure from 7, those 7 are a
group of their own. Groups come by kind, then smallest first, and then by `id`.

| A group's | Is |
|-|-|
| `id` | fixed for its kind and pattern |
| `lost`, `gained` | up to 20 words each, with `(other)` first and then in byte order |
| `words_left_out` | how many more the two have, if any. Those count for grouping too |
| `sample` | its first title, while the request is open |
| `version` | new whenever a page joins it, leaves it, is altered in it or is moved, which clears its `acceptances` |

`?group=ID&since=V` lists the pages that joined a group, or were altered or moved, after its
version V. A kind that has just one group can also be accepted by `kind` and `version`. With more,
that gets 409 `several_groups`.

If a group gets its second acceptance while the request is wide, its wait runs on from then, even
when it's cleared and has to be accepted again. That start is forgotten when its last page leaves,
or either of those two reviewers is made an editor. A group with no start waits from its second
standing acceptance, and the request waits for its last group.

Patterns have limits:
- They miss order. An edit that swaps two figures has an empty pattern.
- They miss other templates' words, which count as `(other)`. So pages that lose different words of
  another template share a group, as do those that lose one figure and those that lose ten.
- Renaming many optional rows makes many groups: one for each choice of rows that some page has.
  100,000 groups take about 12 seconds to preview, and 500 calls to accept. Making their reviewer an
  editor takes about 5 seconds.

## What's proved, and what isn't
The proofs trust the server library's store and sign-in, and take each change's caller, role and
time from it. The rules that they're about are in src/state_rules.stet.

Proved of every route and job:
- A template changes only as a request for that very text is approved, or as an administrator
  restores one of its revisions and a review of that is opened. Both take effect at once.
- A request is made in the caller's name, and keeps its author, template, text, `from`, threshold
  and waiting period. Decisions, decided requests' groups and templates' past revisions never
  change.
- A proposal is approved only while the template's text is that of its `from` revision.
- A request is marked `provisional` exactly when it's rejected or withdrawn while its preview is
  pending, and it stays so.
- An acceptance, an approval or a rejection is the caller's own, made as a reviewer at the present
  time, and never by the request's author. Only its author withdraws a request, and nobody withdraws
  a revert's review. No acceptance carries over to another version of its group.
- A request is approved only if it has no `new_loop`, `possible_loop` or `too_large` group, and each
  group has an acceptance. If it's wide, each has two by different people, and the waiting period
  has passed since the group's start or, if it has none, since its second acceptance.
- A group's start, the time that its wait runs from even if it's cleared, can only be the moment of
  a second acceptance that was given while the request was wide.
- Nothing is approved while its preview is pending. A change to a template restarts the preview of
  every request that's found to be related. Saving a page makes a preview pending if the page may
  call its template, or used to, directly or through others. A preview is finished only once it has
  gone through every page.
- For each page that it goes through, a preview records the result of comparing it under the
  request's two texts, or no difference if the page can't call the template. An open request's list
  changes in no other way, except by a move. This rule alone isn't also enforced as the server runs,
  so it supposes that the stored data was written by this program.
- A page is only ever saved with a new revision, or moved with its text, revision and last editor to
  a title that had no page. A move leaves nothing under the old title, and takes the page's entry in
  every open request's list with it, with the same difference.

Proved of the functions that decide:
- A request whose groups have all the acceptances and waits that they need is never refused for the
  lack of them.
- Given a page's two expansions, it counts as affected exactly when they differ, and a loop that
  only the second has makes it `new_loop`.
- Recording that a page has left, joined or been altered in a group clears that group's acceptances,
  keeps its start, and leaves the other groups alone.
- Dropping a reviewer's acceptances of a request leaves none of them, nor any start that they gave.
- Given a valid name that a URL can hold, a move succeeds exactly when the page exists and that
  title is free. It changes no other page and no template, and adds no acceptance. A refused one
  changes nothing.
- Given the calls that were found in each text, no template is missed among those that a page may
  call, or those that may call a template, directly or through others.

Checked on every change, but not proved:
- Every page in an open request's list is counted in its group, and every affected one toward
  whether the request is wide. The proved rules about approval rely on these counts.
- A group whose pages change or are moved gets a new version. So a version fixes both the changes
  that a reviewer accepts and the titles that they read them by.
- A list has only pages that are stored, and a member's pages take at most 256 MB.

Only tested:
- Parsing, finding a text's calls, and expanding a page under each text, including that a page which
  can't call a template doesn't depend on it. Finding loops, also on a page that's too large. A
  page's changed lines and where they are, that writing below its end alters neither, and which of
  the other kinds its difference has.
- How links are read, that valid texts stay valid, the limits on a page, and counting its missing
  templates and parameters.
- Finding which requests are related to an approval or a revert, and that the others are left alone.
- A page's pattern. Groups are told apart by their kind and a SHA-256 digest of the whole pattern.
- So the affected list's exactness, which pages share a group, finding a loop on *any* stored page,
  and which edits alter a preview all rest partly on tests. They're compared with a plain model over
  thousands of random edits, moves, reviews and reverts. Its pages have several lines and named
  arguments, and it knows the loops of a page that's too large. Where several diffs are equally
  short, the model takes the program's choice.
- That a group keeps its acceptances and its wait until a rule takes them away. The proofs would let
  any route drop them, and REVIEWS.md has a case where one wrongly does.
- That a group does get a start when it should, and loses it with its last page. What `since` lists,
  and that a list of groups is accepted whole or not at all.
- That a new request gets the threshold and the waiting period in the settings, and that making a
  reviewer an editor drops their acceptances of every open request.
- That a proposal gets the right `from`, also if an older release made it, and that an older
  release's requests are regrouped or keep their groups.
- Which names a URL can hold, and which error a refused move gets.
- That authors get equal time for previews, and that a step which fails holds up no others.
- That valid requests succeed, previews finish and a revert is never held up. The quotas on
  requests, races, crashes and what the replies hold.
