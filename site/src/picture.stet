// A painting's photograph.
import icons { Icon }
import uploads
import ../../src/photos
import ../../src/studies { Painting }

// Spots can be marked before there's a photograph, so a blank canvas stands in for one.
pub view Photo(painting: Painting) {
  if painting.photo_id is some(version) {
    <img
      class="photo"
      src="/photos/{painting.id}?v={version}"
      alt={painting.label.title}
      loading="lazy"
    />
  } else {
    <div class="blank-canvas">"No photograph yet"</div>
  }
}

// Lets a senior scientist choose a photograph, or drop one on its children.
pub view PhotoDrop(painting: Painting, children: view()) {
  action send(files: List<File>) {
    queue if running

    file = copy (files.first() else return)
    _ = await uploads.send(
      file,
      () => await Server.photos.set(painting.id, file),
      group: painting.id,
    )
  }

  <uploads.DropZone class="stack" on.files={send(value)}>
    children()
    <uploads.FileButton
      class="ghost small"
      accept="image/jpeg,image/png,image/webp"
      multiple={false}
      on.files={send(value)}
    >
      <Icon name={icons.image_up}/>
      if painting.photo_id is none { "Add a photograph" } else { "Replace the photograph" }
    </uploads.FileButton>
    <uploads.UploadList group={painting.id}/>
  </uploads.DropZone>
}
