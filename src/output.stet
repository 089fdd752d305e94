// Saves the outline and the chart, and works out the table's rows on other cores meanwhile.
import cores
import file_changes { Writer }
import io
import tasks
import ./chart { last_panel, write_first_panels }
import ./choice { Choice }
import ./csv { write_csv, write_rounded }
import ./load { Duty }
import ./outline { Outline }
import ./rating { Rating }
import ./recommendation { Recommendation }
import ./report { Row, listed_shrinks }
import ./written { Written }

// The chart waits for the two jobs above it, so these also work in order on one core.
type Job = outline | last_panel | chart | row(Int)

// What the chart waits for.
locked type Board { changed: tasks.Notify, outline_is_saved: Bool = false, panel: List<u8>? = none }

locked port Progress = Board { note_outline, has_outline, put_panel, has_panel, take_panel }

fn Board.note_outline(edit self) {
  @outline_is_saved = true
  @changed.wake_all()
}

fn Board.put_panel(edit self, take panel: List<u8>) {
  @panel = panel
  @changed.wake_all()
}

fn Board.has_outline(self) -> Bool { @outline_is_saved }
fn Board.has_panel(self) -> Bool { @panel is not none }
fn Board.take_panel(edit self) -> List<u8>? { @panel.take() }

// Replaces outline.csv and then load.svg, each whole. Returns a row for each listed shrink.
pub fn save(folder: Path, recommendation: Recommendation, rating: Rating) -> List<Row> {
  claim if succeeds {
    if recommendation.written is none { write_csv returned _ } else { write_rounded returned _ }
  }

  (choice, written) = (recommendation.choice, recommendation.written)
  outline = Outline.of(choice.best.profile)
  io.make_folders(folder)

  var jobs: List<Job> = [:outline, :last_panel, :chart]
  for steps in listed_shrinks(choice) { jobs.push(:row(steps)) }
  changed = tasks.Notify.new()
  with Progress = Board { changed } {
    rows = cores.map(jobs, job => {
      match job {
        :outline => save_outline("{folder}/outline.csv", outline, written)
        :last_panel => Progress.put_panel(last_panel(choice))
        :chart => save_chart("{folder}/load.svg", choice, rating.duty, outline, changed)
        :row(steps) => return some(Row.of(choice, rating, steps))
      }

      none
    })

    rows.filter_map(row => row)
  }
}

fn save_outline(path: Path, outline: Outline, written: Written?) {
  file_changes.save_by_writer(path, (edit file) => {
    if written is some(fewer) {
      _ = write_rounded(fewer.rounded, piece => write(edit file, piece))
    } else {
      _ = write_csv(outline, piece => write(edit file, piece))
    }
  })

  Progress.note_outline()
}

// Does all but the last step of the save while the outline is being saved. If that fails, the waits
// here are canceled.
fn save_chart(path: Path, choice: Choice, duty: Duty, outline: Outline, changed: tasks.Notify) {
  file_changes.save_by_writer(path, (edit file) => {
    write_first_panels(choice, duty, outline, piece => write(edit file, piece))
    _ = changed.wait_until(() => Progress.has_panel())
    write(edit file, Progress.take_panel() else fail io.error(path, :canceled))
    file.sync()
    if not changed.wait_until(() => Progress.has_outline()) { fail io.error(path, :canceled) }
  }) catch e {
    // Failing at once would cancel the outline's save.
    _ = changed.wait_until(() => Progress.has_outline())
    fail e
  }
}

// The pieces are already large enough, so this keeps the writer's own buffer small.
fn write(edit file: Writer, piece: [u8]) {
  for part in piece.chunks(80 * 1024) {
    file.add(part)
    file.flush()
  }
}
