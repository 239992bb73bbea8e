// A painting's photograph.
import browser
import icons { Icon }
import uploads
import widgets/dialog
import ../../src/photos { EarlierPhoto }
import ../../src/studies { Painting }

// Spots can be marked before there's a photograph, so a blank canvas stands in for one.
pub view Photo(painting: Painting) {
  if painting.photo_id is some(version) {
    <img
      class="photo"
      src="/photos/{painting.id}?v={version}"
      alt={painting.label.title}
      loading="lazy"
    />
  } else {
    <div class="blank-canvas">"No photograph yet"</div>
  }
}

// A file that has been chosen, with the id of the photograph that it was chosen to replace.
data Offer { name: Text, file: File, replacing: Text? }

// Lets a senior scientist choose a photograph, drop one on its children, or put an earlier one
// back.
pub view PhotoDrop(painting: Painting, children: view()) {
  live earlier = Server.photos.earlier(painting.id)
  var broken_name: Text? = none
  var offered: Offer? = none
  var is_looking_back = false

  // `shown_id` is the photograph's at the moment of choosing, since a large file takes time to
  // check.
  action choose(files: List<File>, shown_id: Text?) {
    queue if running

    file = copy (files.first() else return)
    @broken_name = none
    if not await can_draw(file) {
      @broken_name = Files.name(file)
      return
    }

    offer = Offer { name: Files.name(file), file, replacing: shown_id }
    if shown_id is none { upload(offer) } else { @offered = offer }
  }

  action upload(offer: Offer) {
    overlap if running

    Offer { name, file, replacing } = offer
    id = copy painting.id

    // An earlier refusal of this file would read as if it were of this try.
    for entry in copy uploads.queue {
      if entry.group == id and entry.name == name and entry.stage is :failed(_, _) {
        uploads.cancel(entry.id)
      }
    }

    _ = await uploads.send(file, () => await Server.photos.set(id, replacing, file), group: id)
  }

  fn answer(is_accepted: Bool) {
    offer = @offered.take() else return
    if is_accepted { upload(offer) }
  }

  <uploads.DropZone class="stack" on.files={choose(value, painting.photo_id)}>
    children()
    <div class="row photo-actions">
      <uploads.FileButton
        class="ghost small"
        accept="image/jpeg,image/png,image/webp"
        multiple={false}
        on.files={choose(value, painting.photo_id)}
      >
        <Icon name={icons.image_up}/>
        if painting.photo_id is none { "Add a photograph" } else { "Replace the photograph" }
      </uploads.FileButton>
      if @earlier?.is_empty() == false {
        <button class="ghost small" on.click={@is_looking_back = true}>
          <Icon name={icons.history}/>"Earlier photographs"
        </button>
      }
    </div>
    if @broken_name is some(name) {
      <p class="alert danger" role="alert">
        "{name} can't be drawn, and may be damaged. Choose a JPEG, PNG or WebP picture."
      </p>
    }
    <uploads.UploadList group={painting.id}/>
  </uploads.DropZone>
  if @offered is some(offer) {
    <ReplaceDialog file_name={offer.name} on.answer={answer(value)}/>
  }
  if @is_looking_back {
    <EarlierDialog
      painting={painting}
      earlier={@earlier else []}
      on.close={@is_looking_back = false}
    />
  }
}

// The server only looks at how a file begins, so it's left to the browser to decode all of it.
fn can_draw(file: File) -> Bool {
  bytes = await Files.read_bytes(file) else return false
  bitmap = await window.create_image_bitmap(Blob([Uint8Array(bytes)])) catch _ { return false }
  bitmap.close()
  true
}

const on_replacing = "Each spot stays at the same share of its width and height. The present photograph is kept, and can be put back."

// `dialog.confirm` won't do, since it declines by itself if the screen has changed since the press,
// and choosing a file changes it.
view ReplaceDialog(file_name: Text, on.answer: Bool) {
  <dialog.AlertDialog aria-label="New photograph" on.close={on.answer(false)}>
    <h2>"Replace the photograph with {file_name}?"</h2>
    <p>{on_replacing}</p>
    <footer>
      <button on.click={on.answer(false)}>"Cancel"</button>
      <button class="primary" on.click={on.answer(true)}>"Replace"</button>
    </footer>
  </dialog.AlertDialog>
}

view EarlierDialog(painting: Painting, earlier: List<EarlierPhoto>, on.close) {
  <dialog.Dialog
    aria-label="Earlier photographs of the painting"
    class="roomy"
    on.close={on.close()}
  >
    <hgroup>
      <h2>"Earlier photographs"</h2>
      <p>"The one that was replaced last comes first."</p>
    </hgroup>
    <ul class="earlier">
      for photo in earlier {
        <li>
          <img src="/photos/{painting.id}/earlier/{photo.id}" alt={photo.file_name} loading="lazy"/>
          <small class="muted">{photo.file_name}</small>
          <button
            aria-label="Put back {photo.file_name}"
            on.click={
              replacing = copy painting.photo_id
              question = "Replace the photograph with {photo.file_name}?"
              if await dialog.confirm(question, detail: on_replacing, accept: "Replace") {
                await Server.photos.put_back(painting.id, replacing, photo.id)
                await on.close()
              }
            }
          >
            "Put back"
          </button>
        </li>
      }
    </ul>
    <footer><button on.click={on.close()}>"Close"</button></footer>
  </dialog.Dialog>
}
