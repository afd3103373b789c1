import icons { Icon }
import uploads
import widgets/menus { Menu, MenuItem }
import ../rules/records { Records }
import ../sample/sample { sample_records }
import ../state/desk
import ../state/files

pub view Toolbar() {
  <div class="row tools toolbar">
    <button
      class="ghost icon"
      aria-label="Undo"
      title="Undo"
      disabled={not desk.can_undo}
      on.click={desk.step_back()}
    >
      <Icon name={icons.undo_2}/>
    </button>
    <button
      class="ghost icon"
      aria-label="Redo"
      title="Redo"
      disabled={not desk.can_redo}
      on.click={desk.step_forward()}
    >
      <Icon name={icons.redo_2}/>
    </button>
    <uploads.FileButton
      class="ghost icon"
      aria-label="Open a saved copy"
      title="Open a saved copy"
      accept=".json,application/json"
      multiple={false}
      on.files={for file in value { files.open_file(file) }}
    >
      <Icon name={icons.folder_open}/>
    </uploads.FileButton>
    <Menu class="ghost icon" aria-label="More" title="Save, download or start over">
      view label() { <Icon name={icons.ellipsis}/> }
      <MenuItem on.click={files.save_copy()}>"Save a copy"</MenuItem>
      <MenuItem on.click={files.save_stories()}>"Download the life stories"</MenuItem>
      <MenuItem on.click={await files.start_on(Records {})}>"Start an empty farm"</MenuItem>
      <MenuItem on.click={await files.start_on(sample_records)}>"Load the sample farm"</MenuItem>
    </Menu>
  </div>
}

// Stet's own notice comes only at the first save that fails, and this stays until one works.
pub view UnsavedNotice() {
  if desk.is_unsaved {
    <p class="alert danger notice" role="alert">
      "Your latest work isn't saved, since this browser's storage is full or turned off. To keep it, choose Save a copy in the ⋯ menu."
    </p>
  }
}

pub view Notices() {
  if desk.is_unreadable {
    <p class="alert danger notice" role="alert">
      "What this browser had saved can't be read, so this is the sample farm. If you saved a copy, you can open that."
    </p>
  } else if desk.records.extracts == sample_records.extracts {
    <div class="notice welcome">
      <p>
        <strong>"Seven times the records of Hóll name a Jón. How many men were they?"</strong>
        " Click a name to ask who it is, or a phrase such as “his mother” to link the family. This farm is invented, so try anything."
      </p>
      <button class="raised" on.click={await files.start_on(Records {})}>
        "Start your own farm"
      </button>
    </div>
  }
}
