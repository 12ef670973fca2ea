// Every student's outcome, in a table to search and sort. It shows what the debrief's list doesn't:
// those who were stranded for a long time and then rescued.
import fields
import extra/data_table { DataTable }
import widgets/dialog
import ../rules/lecture { Lecture }
import ../rules/roster { StudentId }
import ../words

data Row { name: Text, part: Text, outcome: Text, place: Text, seconds_stranded: Int }
Row is fields.Fields

fn row_for(lecture: Lecture, id: StudentId) -> Row {
  Row {
    name: words.name(id),
    part: lecture.roster.terms.parts[lecture.roster.students[id].part].name,
    outcome: lecture.standing(id).label,
    place: words.place_name(lecture.roster.students[id].place),
    seconds_stranded: lecture.people[id].seconds_stranded,
  }
}

pub view Register(lecture: Lecture, on.close) {
  live rows = List.filled_by(lecture.people.size, id => row_for(lecture, id))
  live columns = [
    data_table.column("name", "Student"),
    data_table.column("part", "Part", filter: true),
    data_table.column("outcome", "Outcome", filter: true),
    data_table.column("place", "Ended in"),
    data_table.column("seconds_stranded", "Time stranded", searchable: false),
  ]
  live table = data_table.table(@rows, row => row.name, @columns, default_sort: "-seconds_stranded")

  <dialog.Dialog class="register" aria-label="Every student" on.close={on.close()}>
    <header class="dialog-heading">
      <h2>"Every student"</h2>
      <button class="ghost" on.click={on.close()}>"Close"</button>
    </header>
    <DataTable table={@table} label="Students">
      view cell(row, field) {
        match field {
          "seconds_stranded" => "{words.clock(row.seconds_stranded)}"
          else => "{@table.cell_text(row, field)}"
        }
      }
    </DataTable>
  </dialog.Dialog>
}
