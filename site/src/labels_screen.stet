// A sheet of labels to print and tape onto someone's boxes.
import icons { Icon }
import ../../src/boxes { ListedBox }
import ./box_parts { FragileMark }
import ./layout { Shell }

view LabelsScreen() at "/my-boxes/labels" in Shell {
  live mine = await Server.boxes.mine()

  <title>"Labels"</title>
  <main class="flow">
    <header class="screen-only">
      <hgroup>
        <h1>"Labels"</h1><p>"Tape each to a side of its box, where it shows in a stack."</p>
      </hgroup>
      <button class="primary" on.click={Window.print()}><Icon name={icons.printer}/>"Print"</button>
    </header>
    if @mine.is_empty() {
      <p class="empty">"Each box that you add gets a label here."</p>
    }
    <ul class="tiles">
      for row in @mine key row.box.id { <PaperLabel box={row.box}/> }
    </ul>
  </main>
}

view PaperLabel(box: ListedBox) {
  <li class="paper-label">
    <strong>"{box.number}"</strong>
    <h2>{box.room.name}</h2>
    <p>{box.room.floor}</p>
    <div class="row">
      <span>{box.owner}</span> if box.is_fragile { <FragileMark/> }
    </div>
  </li>
}
