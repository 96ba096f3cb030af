# Steal My Clubs

A juggling puzzle. Ada and Bo repeat a passing pattern, which is shown on a stage and as a looping chart. Pick two throws on the chart, and they exchange where and when they land. That splits one circuit of clubs or joins two, and reroutes every catch after it.

Sixteen acts set goals, such as sending the gold club through all four hands. Par earns three stars, up to two swaps more earns two, and anything longer earns one. Undo and hints cost nothing. Free play starts from a classic pattern or a siteswap that you write, and copies a link to what you make. The ? button explains the chart and lists the keys.

It's written in Stet, whose pages are experimental, and it has only been tried in Chromium.

    stet run --watch    # serves the page, and prints its address
    stet prove          # proves the claims
    stet test           # runs the tests, a few of which need Chromium
    stet release        # writes the site to site/dist

## Where the brief was silent

- Both jugglers throw on every beat, right hands and then left. A loop has 4, 6 or 8 beats, and at most 8 clubs.
- Each pattern has a ceiling, and a swap that would go over it isn't offered, even as a step on the way.
- Gold is the club that Ada throws on the show's first beat, and ruby is Bo's. A swap changes every lap, as if the show had always gone that way, so clubs on the stage glide to their new places.
- The browser keeps each act's best score, and the swaps that are on its chart. So an act opens as you left it, won or not, and Undo takes those swaps back. If two tabs play one act, the last to move is the one that's kept.
- Free play keeps its pattern in the address, and Back returns to the one that a classic or a siteswap replaced. Its Undo and Start over go back only as far as the pattern that was last opened.
- With a throw held, a ring means that the swap is legal. So a hint's green ring leaves a throw while it's refused, and the focus is marked by blue corners.
- The applause has a row of its own at the top of the stage. The scene shrinks to make room, and the chart stays put.
- `/index.html` moves to `/` at once, and keeps its query.

## Siteswaps

Free play's field and the `pattern` in a link both take a siteswap such as `<3p 3 3|3p 3 3>`.

- Ada's throws come first, then a `|` or `_`, then Bo's. One pair of `<` `>` may enclose the whole.
- Every digit is a throw, so `12` is a 1 and a 2. A `p` or `P` straight after it makes it a pass.
- Spaces between throws are optional. A dash goes only between two throws, and touches both.
- Each juggler may have 1, 2, 3, 4, 6 or 8 throws, the same number for both. They're repeated to fill the shortest loop of 4, 6 or 8 beats that holds a whole number of repeats, and has at least as many beats as the highest throw.
- The chart, the field and the links that the page makes give the whole loop. Its ceiling is 4 if it has 4 beats, and otherwise 6.
- Writing the pattern that's already on the chart only spells it out, so its swaps can still be undone.

A refusal changes nothing on the chart, and gives just the first of these reasons that applies:

1. It isn't in this form, which includes a juggler with no throws. An example is shown.
2. The rows differ in length. Both counts are given.
3. The length is 5, 7 or over 8.
4. A height is 0 or over 6. The first such throw is named.
5. Throws collide. Two that do are named by their beats in the whole loop, with the hand where they meet.
6. It takes over 8 clubs. The number is given.

## The rules, and what's proved

The claims about catches, circuits and goals are measured against the show as someone would see it who watched for ever. site/src/endless.stet defines that from a pattern's landings, with none of the game's code, and `Goal.is_seen_in` says what each goal means there. Those definitions are taken on trust, so read them first.

These are proved for every pattern:

- No hand catches two clubs on one beat, however long the pattern runs.
- Every throw lands after it leaves, and none is over the ceiling.
- Two different throws can be swapped exactly when both would still land after they leave, and stay within the ceiling. That includes swaps across the end of the loop.
- A swap exchanges those two landings and changes no other. It's the same whichever throw is picked first, and making it again undoes it.
- A swap never changes the number of clubs, counted as those that it takes to juggle the pattern for ever. The list of clubs that the stage draws has that many.
- A club's circuit is exactly the throws that it will ever make, by where they really land. The list of circuits has each throw on just one.
- A swap splits the two throws' circuit if they share one, and otherwise joins their circuits. Every other circuit stays as it was.
- All ten kinds of goal get the verdict that watching for ever would give, and a set of goals is met just when each one is. Shares of the catches are counted each time that the prize is back where it began.
- Any throw can be picked up, and a refused swap keeps hold of it. With a throw held, the swaps on offer are exactly the legal ones. Picking one makes that swap, adds one to the count, and records rightly whether it split or joined. Any other pick, a hint, or letting go changes neither the pattern nor the count.
- Two rows of throws give exactly the pattern that they spell, repeated to fill the shortest loop, with the ceiling above and at most 8 clubs. Or else they're refused for the first of reasons 2 to 6 that applies, with true counts, throws and hand. That's measured against the definitions at the end of site/src/siteswap.stet. Turning text into those rows is only tested.

The proofs stop at those values. No claim says what the page draws or says, or that a button calls the right function. These are only tested:

- **The rings** on the chart, for every throw of each act's opening pattern and of three uneven ones. In two acts they're also read with the focus and the pointer on each throw, with and without a hint. The tests read whether the style sheets leave a ring visible, and not its color.
- **Undo, Redo and Start over,** against a plain model of the game (site/src/plain.tests), on drawn runs of moves and on every run of five from a set of six.
- **The count, stars and saved best,** which are read off one act's page after each move of eight long runs, and after a reload.
- **Keeping your swaps,** in an act and in free play, on drawn runs of moves that are broken by a reload, a new tab, or a link and Back.
- **The keys,** from each place that Tab stops in an act and in free play. Enter and Space on a throw are compared with a click.
- **The words** of every kind of demand, and the figures beneath them, on examples. Previews, news and reasons for refusals are compared with the plain model on drawn patterns.
- **Pars and hints.** Each par can be reached, and trying every shorter run of swaps finds none that wins. From drawn patterns, the hints' search is compared with that one, up to two swaps deep.
- **Each club's place** at each beat, against a throw-by-throw simulation, and its color, its motion and the laps of its journey.
- **Reading siteswaps and links.** The form is compared with a plain statement of it, with any two marks put anywhere in three siteswaps. The whole reading is compared with a plain model, on every siteswap of one or two throws each up to a height of 7, on drawn longer ones, and on drawn patterns with one throw changed to every height from -12 to 12. The words of each refusal, and that it leaves the chart alone, are tested on examples.
- **What covers what,** in Chromium at several widths: the applause and the scene, the names and the discs, and the longest loop in its field.
- **`/index.html`,** against `/`, with seven queries.

A few things are checked as the page runs, and would panic if they failed: that a picked throw is on the chart, that there's a color for each circuit, and that each throw has a club and each club a throw.

## The code

It's all in site/src. The proofs/ folder at the top has proofs that `stet prove` saved.

| Part | Files |
|-|-|
| Rules | hands, pattern, circuits, goals, clubs |
| What they're proved against, and the lemmas | endless, proofs/ |
| Puzzles | acts, classics, solver, attempt, siteswap, notation, siteswap_link |
| Geometry and words | point, chart_layout, motion, wording, goal_wording |
| Shared state | playback, progress, keys |
| Screens | app, act_screen, free_play, theater, playbill, help |
| Their parts | board, chart, stage, performers, scenery, journeys, applause |

The page uses Stet's look, icons, dialogs, menus, toasts, tooltips, shortcuts and undo. It leaves out extra/zoomable, since the chart is laid out to fit a phone whole, and tabs, since the acts and free play are links with their own addresses.
