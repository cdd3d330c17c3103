// The count of bobs, set out as a sum.
import ../census { Census }
import ../dyes { Dye, dyes }

// The bobs that have no magnet yet are shown in this.
const undyed = Dye { name: "Swinging", hex: 0x9aa6cf }

pub view Tallies(census: Census, undecided: Size) {
  <ul class="tallies" aria-label="Where the bobs are">
    <Tally
      dye={undyed}
      count={census.swinging}
      total={census.released}
      notes={notes_on(census.caught, undecided)}
    />
    for magnet, count in census.tallies key magnet {
      <Tally dye={dyes[magnet]} count={count} total={census.released}/>
    }
    <li class="total"><span>"Released "</span><b>{census.released.with_commas()}</b></li>
  </ul>
}

// The lines under Swinging.
fn notes_on(caught: Size, undecided: Size) -> List<Text> {
  var notes = List<Text>()
  if caught > 0 {
    notes.push("{of_these_are(caught)} caught between the magnets.")
  }

  if undecided > 0 {
    notes.push("{of_these_are(undecided)} undecided, and may stay so.")
  }

  notes
}

fn of_these_are(count: Size) -> Text {
  if count == 1 { "1 of these is" } else { "{count.with_commas()} of these are" }
}

expect notes_on(0, 0).is_empty()
expect notes_on(1, 0) == ["1 of these is caught between the magnets."]
expect notes_on(2, 0) == ["2 of these are caught between the magnets."]
expect notes_on(0, 1) == ["1 of these is undecided, and may stay so."]

expect notes_on(21_334, 362) == [
  "21,334 of these are caught between the magnets.",
  "362 of these are undecided, and may stay so.",
]

view Tally(dye: Dye, count: Size, total: Size, notes: [Text] = []) {
  <li style.color="{dye.css_color()}">
    <span>"{dye.name} "</span>
    <span class="bar"><i style.width="{100.0 * F64(count) / F64(max(total, 1))}%"></i></span>
    <b>{count.with_commas()}</b>
    for k, note in notes key k { <small>{note}</small> }
  </li>
}
