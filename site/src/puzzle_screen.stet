// The puzzle that a link gives.
import router
import ./attempt { Attempt }
import ./background
import ./challenge { Challenge }
import ./dealer { level_after }
import ./dealing { DealButtons }
import ./dropped { Dropped }
import ./goals { are_met }
import ./playback
import ./progress
import ./puzzle { Puzzle, Title, Verdict }
import ./puzzle_link { Link, id_of }
import ./puzzle_wording
import ./revision { Revision }
import ./sharing { CopyLink }
import ./theater { Rehearsal }

const refusal = "That puzzle can’t be played."

// The puzzle that was last set, dealt or edited, which needs no second search.
var fresh: Puzzle? = none

// Saving an edit can change a puzzle's swaps and not its address, so each one opens it anew.
var revisions = 0

pub live shown_query = router.shown_url().cut('#').0.cut('?').1 else ""

pub fn open(puzzle: Puzzle, title: Title) {
  @fresh = puzzle
  router.push(Link { draft: puzzle.draft, title }.address())
}

pub fn open_revised(revision: Revision) {
  @fresh = revision.after
  @revisions += 1

  // Back shouldn't lead to the puzzle that was just edited, as it was before.
  ids = [id_of(revision.before), id_of(revision.after.draft)]
  if puzzle_link.read(@shown_query) is :accepted(shown) and ids.has(id_of(shown.draft)) {
    router.replace(revision.link().address())
  } else {
    router.push(revision.link().address())
  }
}

// This has to be keyed by its query.
pub view PuzzleScreen(query: Str) {
  match puzzle_link.read(query) {
    :accepted(link) => <Opening key={@revisions} link={progress.titled(link)}/>
    :refused(flaw) => <Dropped message={refusal} reason={puzzle_wording.describe_flaw(flaw)}/>
  }
}

// Anyone can write a link, so its puzzle is judged as a setter's is.
view Opening(link: Link) {
  var verdict: Verdict? = if @fresh is some(puzzle) and puzzle.draft == link.draft {
    :accepted(puzzle)
  } else {
    none
  }

  task open_the_show { playback.rewind() }

  task judge {
    run while @verdict is none

    draft = link.draft
    @verdict = await background.run(() => draft.judge())
  }

  match @verdict {
    none => <Rehearsal pattern={link.draft.start}>
      <Heading title={link.title}/>
      <p class="row" role="status"><span class="spinner"></span>{puzzle_wording.searching}</p>
    </Rehearsal>
    some(:accepted(puzzle)) => <Playing puzzle={puzzle} link={link}/>
    some(:refused(objection)) => <Dropped
      message={refusal}
      reason={puzzle_wording.describe_objection(objection)}
    />
  }
}

view Playing(puzzle: Puzzle, link: Link) {
  var attempt = Attempt.resumed(puzzle.draft.start, progress.entry(link)?.route else [])
  live entry = progress.entry(link)

  task take_title { progress.open_puzzle(link, puzzle.par) }

  task keep_route {
    restart on @attempt.route()

    progress.keep_puzzle(
      link,
      puzzle.par,
      @attempt.route(),
      is_swap: @attempt.news is :split | :joined,
      is_won: are_met(puzzle.draft.goals, @attempt.pattern()),
    )
  }

  // Otherwise the next swap would save the swaps that were to be forgotten.
  task start_afresh_when_removed {
    loop {
      await until @entry is not none
      await until @entry is none
      @attempt = Attempt(puzzle.draft.start)
    }
  }

  <Challenge
    attempt={edit @attempt}
    goals={puzzle.draft.goals}
    par={puzzle.par}
    best={@entry?.best}
  >
    view heading() { <Heading title={link.title}/> }
    view encore() {
      <DealButtons class="primary small" levels={[level_after(puzzle.par)]}/>
    }
    <CopyLink query={link.query()}/>
  </Challenge>
}

view Heading(title: Str) {
  <title>"{puzzle_wording.heading(title)} · Steal My Clubs"</title>
  <hgroup>
    <p class="eyebrow">"Puzzle"</p>
    <h1 dir="auto">{puzzle_wording.heading(title)}</h1>
  </hgroup>
}
