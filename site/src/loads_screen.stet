// The crew's list of cartloads.
import icons { Icon }
import router
import widgets/relative_time { RelativeTime }
import ../../src/load_sheets { ListedLoad }
import ../../src/loads
import ./layout { Shell }

view LoadsScreen() at "/loads" in Shell {
  live all_loads = await Server.load_sheets.list()
  live open = @all_loads.filter(load => load.is_open)
  live closed = @all_loads.filter(load => not load.is_open)

  <title>"Loads"</title>
  <main class="flow">
    <header><h1>"Loads"</h1><NewLoadForm/></header>
    if @open.is_empty() {
      <div class="empty">
        <Icon name={icons.baggage_claim}/>
        <p>"No loads are open. Start one when you have an empty cart."</p>
      </div>
    } else {
      <ul class="tiles">
        for load in @open { <OpenLoadCard load={load}/> }
      </ul>
    }
    if not @closed.is_empty() {
      <section>
        <h2>"Closed"</h2>
        <ul class="list">
          for load in @closed { <ClosedLoadRow load={load}/> }
        </ul>
      </section>
    }
  </main>
}

view NewLoadForm() {
  <form
    class="row"
    on.submit={
      number = await Server.loads.start(form)
      router.push("/loads/{number}")
    }
  >
    <div><input name="cart" aria-label="Which cart" placeholder="Which cart (optional)"/></div>
    <button class="primary"><Icon name={icons.plus}/>"Start a load"</button>
  </form>
}

view OpenLoadCard(load: ListedLoad) {
  <li class="card stack">
    <hgroup>
      <h2><a class="covers-row" href="/loads/{load.number}">"Load {load.number}"</a></h2>
      <p><Byline load={load}/></p>
    </hgroup>
    <progress
      aria-label="Boxes dropped off"
      value={load.left_count}
      max={max(load.box_count, 1)}
    ></progress>
    <strong>
      if load.box_count == 0 {
        "No boxes yet"
      } else {
        "{load.left_count} of {load.box_count} dropped off"
      }
    </strong>
  </li>
}

view ClosedLoadRow(load: ListedLoad) {
  <li>
    <div>
      <a class="covers-row" href="/loads/{load.number}">"Load {load.number}"</a>
      <small><Byline load={load}/></small>
    </div>
    if load.left_count < load.box_count {
      <span class="badge warning">"{load.box_count - load.left_count} with no room"</span>
    }
    <strong>{load.box_count.with_noun("box", "boxes")}</strong>
  </li>
}

pub view Byline(load: ListedLoad) {
  if not load.cart.is_blank() { "{load.cart} · " }
  "{load.mover} · "
  <RelativeTime at={load.started_at} is_past={true}/>
}
