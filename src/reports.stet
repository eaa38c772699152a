// The lab's questions. Each answer is a list of lines.
import ./state { State }

pub fn drives(state: State) -> List<Text> {
  state.drives.all().to_list().map(((name, drive)) => {
    "{name} {drive.room} {state.copies.count_by(it => it.drive, name)}"
  })
}
