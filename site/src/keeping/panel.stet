// The shelf, as a dialog over the attic.
import icons { Icon }
import storage
import uploads
import widgets/dialog
import ./cupboard
import ./shelf { Row }
import ./shelving

pub view ShelfPanel() {
  live _other_tabs = storage.watch(cupboard.prefix, on.outside_change: shelving.look_again())

  <dialog.Dialog class="shelf" aria-labelledby="shelf-title" on.close={shelving.close()}>
    <header>
      <h2 id="shelf-title">"The shelf"</h2>
      <button class="ghost icon" aria-label="Close" on.click={shelving.close()}>
        <Icon name={icons.x}/>
      </button>
    </header>
    <form on.submit={shelving.put()}>
      <label>
        "Name"
        <input
          autocomplete="off"
          aria-invalid={shelving.problem is not none}
          aria-describedby="shelf-problem"
          value={shelving.typed}
          on.input={shelving.set_name(value)}
        />
      </label>
      <button class="primary">"Put this attic on the shelf"</button>
      <p id="shelf-problem" role="alert">{shelving.problem else ""}</p>
    </form>
    <ul aria-label="Attics on the shelf" tabindex="-1">
      for row in (shelving.rows else []) { <Attic row={row}/> }
    </ul>
    if shelving.rows?.is_empty() == true { <p class="bare">"There's nothing on the shelf yet."</p> }
    <footer>
      <button on.click={shelving.open_first_nest()}>
        <Icon name={icons.sprout}/>"The first nest"
      </button>
      <button on.click={shelving.download()}>
        <Icon name={icons.download}/>"Download this attic"
      </button>
      <uploads.FileButton
        multiple={false}
        on.files={for file in value { shelving.open_file(file) }}
      >
        <Icon name={icons.folder_open}/>"Open a file"
      </uploads.FileButton>
    </footer>
  </dialog.Dialog>
}

view Attic(row: Row) {
  <li>
    <div class="label">
      <strong>{row.name()}</strong>
      <small>{shelving.tally_of(row)}</small>
    </div>
    <button aria-label="Open {row.name()}" on.click={shelving.open(row)}>"Open"</button>
    <button class="ghost" aria-label="Remove {row.name()}" on.click={shelving.remove(row)}>
      "Remove"
    </button>
  </li>
}
