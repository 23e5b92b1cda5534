// Leads her through the chart a run at a time. It fills the window, so no tap can reach the design.
import icons { Icon }
import page
import widgets/dialog
import ../beading
import ../chart/course {
  Course, Direction, Place, Stretch, rest_of_run, run_at, runs_in, skip_before,
}
import ../chart/drawing { ink_on }
import ../chart/words { letter_name }
import ../rules/enamel { hex_code }
import ../rules/typing { whole_number }
import ../studio
import ./choices { Choices }
import ./close_up { CloseUp }

pub view BeadingDialog(on.close) {
  <dialog.Dialog
    class="bead-along"
    aria-label="Bead along"
    on.close={on.close()}
    on.keydown={press_key(event)}
  >
    <header>
      <h2>"Bead along"</h2>
      <button class="ghost icon" aria-label="Close" on.click={on.close()}>
        <Icon name={icons.x}/>
      </button>
    </header>
    if beading.current is some(course) {
      <Guide course={course} place={course.settled(beading.place)}/>
    } else {
      <p role="status">"You can bead along when the sand is at rest."</p>
    }
  </dialog.Dialog>
}

fn press_key(event: KeyEvent) {
  if event.in_text_field or event.alt or event.ctrl or event.meta { return }
  match event.key {
    "ArrowRight" => beading.make_move(:next)
    "ArrowLeft" => beading.make_move(:back)
    else => return
  }

  event.prevent_default()
}

view Guide(course: Course, place: Place) {
  <div class="guide" id="guide" tabindex="-1">
    <div class="now" role="status">
      if course.rows.get(place.row) is some(stretches) {
        <CurrentRun course={course} place={place} stretches={stretches}/>
      } else {
        <h3 class="finished">"Finished"</h3>
      }
    </div>
    <CloseUp class="enlarged" course={course} place={place}/>
    <Runs stretches={course.rows.get(place.row) else []} current={place.stretch}/>
    <Tallies course={course} place={place}/>
    <RowControls row_count={course.rows.size}/>
    <Choices
      class="directions"
      label="Direction"
      choices={Direction.all}
      chosen={course.direction}
      caption={choice => choice.label}
      is_disabled={not beading.can_switch}
      on.choose={beading.switch(value)}
    />
  </div>
  if beading.is_unsaved {
    <p class="alert danger" role="alert">"Your place couldn't be saved on this device."</p>
  }

  // These stay enabled at either end, so that they keep the focus.
  <footer>
    <button on.click={beading.make_move(:back)}>"Back"</button>
    <button class="primary" autofocus on.click={beading.make_move(:next)}>"Next"</button>
  </footer>
}

// A change of colors can leave her partway through a run, and then she's given the rest of it.
view CurrentRun(course: Course, place: Place, stretches: [Stretch]) {
  (run, skip) = (run_at(stretches, place.stretch), skip_before(stretches, place.stretch))
  count = rest_of_run(stretches, place.stretch)
  color = studio.current.color(run.letter)
  is_leftward = course.direction.is_leftward(place.row)

  <div>
    <h3>"Row {place.row + 1} of {course.rows.size}"</h3>
    <p class="way">
      <Icon name={if is_leftward { icons.arrow_left } else { icons.arrow_right }}/>
      if is_leftward { "Right to left" } else { "Left to right" }
    </p>
  </div>
  <div class="run">
    if skip > 0 { <p class="skip">"skip {skip}"</p> }
    if count < run.length {
      <p class="rest">"rest of {run.length}{letter_name(run.letter)}"</p>
    }
    <p class="large"><Swatch letter={run.letter}>"{count}{letter_name(run.letter)}"</Swatch></p>
    <small>
      "{count.with_noun("bead", "beads")} of {letter_name(run.letter)}, {hex_code(color)}"
    </small>
  </div>
}

view Runs(stretches: [Stretch], current: Int) {
  // Only the list is scrolled, so that no button moves from under her finger.
  task keep_current_in_sight {
    restart on stretches, current

    await next_draw()
    (list, first) = (page.rect("#runs") else return, page.rect("#runs li") else return)
    run = page.rect("#runs [aria-current=step]") else return
    Window.scroll("runs", 0, (run.y - first.y - (list.height - run.height) / 3.0).to_int_clamped())
  }

  <ol class="runs" id="runs" aria-label="This row's runs">
    for i, run in runs_in(stretches) key i {
      skip = skip_before(stretches, run.first)
      is_current = run.first <= current < run.end
      if skip > 0 {
        <li class="skip" class.done={run.first < current}>"skip {skip}"</li>
      }
      <li class.done={run.end <= current} aria-current={if is_current { "step" } else { "false" }}>
        <Swatch letter={run.letter}>"{run.length}{letter_name(run.letter)}"</Swatch>
      </li>
    }
  </ol>
}

view Tallies(course: Course, place: Place) {
  live tallies = List.filled_by(course.chart.totals.size, letter => course.tally(place, letter))

  (done, left) = (@tallies.sum(tally => tally.done), @tallies.sum(tally => tally.left))

  <div class="tallies">
    <p>
      <b>"{done.with_commas()} done, {left.with_commas()} left"</b>
      ", of which:"
    </p>
    <dl aria-label="Beads left of each letter">
      for letter in course.chart.letters_in_use() {
        <div>
          <dt><Swatch letter={letter}>{letter_name(letter)}</Swatch></dt>
          <dd>{@tallies[letter].left.with_commas()}</dd>
        </div>
      }
    </dl>
  </div>
}

// The refusal is written here, since on a phone a toast would cover Next and Back.
view RowControls(row_count: Int) {
  var typed = ""
  var is_refused = false

  task withdraw_refusal {
    restart on beading.place

    @is_refused = false
  }

  fn go() {
    if whole_number(@typed) is some(row) and 1 <= row <= row_count {
      beading.make_move(:to_row(row - 1))
      (@typed, @is_refused) = ("", false)

      // The arrow keys only work outside the field.
      Window.focus("guide")
    } else {
      @is_refused = true
    }
  }

  <form class="jump" on.submit={go()}>
    <label>
      "Go to row"
      <input inputmode="numeric" autocomplete="off" aria-invalid={@is_refused} value={edit @typed}/>
    </label>
    <button>"Go"</button>
    <button type="button" class="end" on.click={beading.make_move(:next_row)}>"Next row"</button>
    if @is_refused {
      <p class="danger" role="alert">"Choose a row from 1 to {row_count}."</p>
    }
  </form>
}

view Swatch(letter: Int, children: view()) {
  color = studio.current.color(letter)

  <span class="swatch" style.background-color="{color}" style.color="{ink_on(color)}">
    children()
  </span>
}
