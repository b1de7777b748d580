// Which of the claims that are ready for payroll are ticked.
import json { Json }
import storage
import extra/data_table
import ./claims_table { ClaimRow, row_id }

data Unticked { row_ids: Set<Text> = Set() }
Unticked is Json

// Each tab has its own, which a sign-out erases.
live unticked = storage.slot("unticked-claims", Unticked {}, area: :session)

// A claim is ticked unless it's in `unticked`, which outlasts the screen. The checkboxes are the
// table's own selection, so one task copies `unticked` to that, and the other copies it back.
pub helper ready_ticks(table: data_table.table<ClaimRow>) {
  live ids = table.records.map(row_id)
  pub live ticked = table.selected_rows()

  // A new row isn't selected, so this has to come first, or the next task would take that for an
  // untick. Tasks start in the order that they're written.
  task tick_the_rest {
    restart on @ids

    (selected, remembered) = (table.selected, @unticked.value.row_ids)
    var to_tick = List<Size>()
    for i, id in @ids {
      if not selected.has(id) and not remembered.has(id) { to_tick.push(i) }
    }

    // Toggling thousands of rows one by one would take minutes, so they're ticked as a page.
    if not to_tick.is_empty() {
      table.set_shown(to_tick)
      table.select_page(true)
      table.set_shown(none)
    }
  }

  task remember_unticked {
    restart on table.selected

    // Back may first show an older list, so a claim that isn't listed is still remembered.
    (selected, remembered) = (table.selected, @unticked.value.row_ids)
    left_out = Set.of((remembered.keys() + @ids).filter(id => not selected.has(id)))
    if left_out != remembered { @unticked.set(Unticked { row_ids: left_out }) }
  }

  // The list stays on the screen until the next one has loaded. So this selects every row too, or
  // the next change to the selection would remember the unselected ones again.
  pub fn start_afresh() {
    table.select_all()
    @unticked.set(Unticked {})
  }
}
