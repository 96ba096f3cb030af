# Steal My Clubs

A juggling puzzle. Ada and Bo repeat a passing pattern, which is shown on a stage and as a looping chart. Pick two throws on the chart, and they exchange where and when they land. That splits one circuit of clubs or joins two, and reroutes every catch after it.

Sixteen acts set goals, such as sending the gold club through all four hands. Par earns three stars, up to two swaps more earns two, and anything longer earns one. Undo and hints cost nothing. Free play starts from a classic pattern or a siteswap that you write, and copies a link to what you make. The ? button explains the chart and lists the keys.

It's written in Stet, whose pages are experimental, and it has only been tried in Chromium.

    stet run --watch    # serves the page, and prints its address
    stet prove          # proves the claims
    stet test           # runs the tests, a few of which need Chromium
    stet release        # writes the site to site/dist

## Where the brief was silent

- Both jugglers throw on every beat, right hands and then left. A loop has 4, 6 or 8 beats, and at most 8 clubs.
- Each pattern has a ceiling, and a swap that would go over it isn't offered, even as a step on the way.
- Gold is the club that Ada throws on the show's first beat, and ruby is Bo's. A swap changes every lap, as if the show had always gone that way, so clubs on the stage glide to their new places.
- The browser keeps your best score for each act. A reload forgets the swaps in progress, in free play too.

## The rules, and what's proved

These are proved for every pattern:

- No hand catches two clubs on one beat, however long the pattern runs.
- Every throw lands after it leaves, and none is over the ceiling.
- Two different throws can be swapped exactly when both would still land after they leave, and stay within the ceiling. That includes swaps across the end of the loop.
- A swap exchanges those two landings and changes no other.
- A swap never changes the number of clubs, counted as those that cross from one lap into the next.
- A club's circuit is exactly the throws that it will ever make.
- Five kinds of goal get the verdict that watching for ever would give: that a prize reaches a hand, visits all four, avoids a side, stays with its owner, or is always passed.

These are only tested:

- That a swap splits one circuit or joins two, and that making it again undoes it.
- The other goals: shares of the catches, keeping the prizes apart, every club visiting every hand, and counts of circuits and passes.
- That each act's par is the fewest swaps possible, by the same search that gives the hints.
- That the clubs are counted and followed as a plain throw-by-throw simulation does it. The proofs about circuits and goals take the step from one throw to the next, and what counts as a pass, from the code.
- Reading siteswaps and links, saving scores, and all that the page draws and says, including which swaps it offers.

## The code

It's all in site/src.

| Part | Files |
|-|-|
| Rules | hands, pattern, circuits, goals, clubs |
| Puzzles | acts, classics, solver, attempt, notation, siteswap_link |
| Geometry and words | point, chart_layout, motion, wording, goal_wording |
| Shared state | playback, progress |
| Screens | app, act_screen, free_play, theater, keys, playbill, help |
| Their parts | board, chart, stage, performers, scenery, journeys, applause |

The page uses Stet's look, icons, dialogs, menus, toasts, tooltips, shortcuts and undo. It leaves out extra/zoomable, since the chart is laid out to fit a phone whole, and tabs, since the acts and free play are links with their own addresses.
