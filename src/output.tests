import system { FakeDisk }
import ./grid { Grid }
import ./mesh { Mesh }
import ./samples { best_on, default_duty, twelve_pins }

with Fs, Disk, FileInfo, FileControl = FakeDisk.new()

test "the chart doesn't take its place until the outline has" {
  choice = best_on(Mesh.new(twelve_pins(), 64), Grid { step: 0.03, steps: 1 })
  outline = Outline.of(choice.best.profile)
  changed = tasks.Notify.new()
  with Progress = Board { changed } {
    Progress.put_panel(last_panel(choice))
    _ = tasks.all(
      () => save_chart("load.svg", choice, default_duty, outline, changed),
      () => {
        _ = tasks.sleep(1m)
        expect not io.exists("load.svg")
        Progress.note_outline()
      },
    )
  }

  expect io.read_text("load.svg").ends_with("</svg>\n")
}
