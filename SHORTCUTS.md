# The shortcuts

`print_check`, in src/main.stet, takes each check through three stages:

1. **Plan.** `Plan.new` writes out each `over` for all of its members. That gives an expression and a flat list of references, which are the same for every group.
2. **Groups.** `pairing.groups` lists the candidate groups, and keeps those in which some reference finds a figure.
3. **Evaluate.** `Evaluator.evaluate` looks up the references in one group, and works out the ranges of the sides.

Done plainly, each stage would take minutes on some large return, so each has shortcuts. None of them changes an answer, and their claims say so. Only the scripts in test/ notice if one stops saving time. The last column names those that run out of time when that shortcut alone is turned off.

| Stage | Shortcut | File in src/ | The work that it saves | Scripts that need it |
|-|-|-|-|-|
| Plan | `Searches` | members_searches.stet | Searching again for an inner `over`'s members, for each outer member that doesn't affect them | growth.sh |
| Plan | Shared parts | plan.stet, in `expand_once` | Writing out and adding up the same total for each member of an outer `over` | growth.sh, sparse_totals.sh |
| Groups | `Surveys` | pairing_surveys.stet | Going through all of an item's figures for each check, to list its groups | small_checks.sh |
| Groups | Leads | pairing_leads.stet | Trying all of an item's groups, for a check that picks a few cells | small_checks.sh |
| Groups and evaluate | `Finder` | pairing_finder.stet | Looking up, in each group, the members that only other groups have | sparse_totals.sh |
| Evaluate | `Outline` | expression_outline.stet | Doing arithmetic on those same members, which are all taken as 0 | sparse_totals.sh |
| Plan and groups | An item's indexes | figures.stet, in `Submission.search` | Going through all of an item's figures for each search | growth.sh, small_checks.sh, sparse_totals.sh |

## How they fit together

- `Searches` and leads both find figures with `Submission.search`. `Searches` asks which members an `over` has, and leads ask which groups a check has.
- Surveys and leads are two ways to list the candidate groups. The surveys are always consulted, and `reported_groups` follows the leads instead if they look at fewer figures than the surveys have groups.
- The `Finder` and the `Outline` work as a pair. The `Finder` decides which references are rare, and skips their look-ups. The `Outline` then skips the arithmetic on the rare ones that have `or 0`.
- An item's indexes and the surveys last for the whole run. The rest are made for one check.
