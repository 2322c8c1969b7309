// The drawings of boxes.
import ../drawing/camera { Camera, Face }
import ../drawing/pieces { Piece }
import ../rules/measures { Dimensions }
import ../rules/spaces { Block }

// A taped-up box, standing on the picture's bottom edge. `scale` is shared by the whole shelf.
pub view ClosedBox(size: Dimensions, scale: F64) {
  camera = Camera { subject: size, scale, tilt: 16.0 }
  tape_width = min(size.width / 3, (12.0 / scale).to_int_clamped(0, size.width))
  tape = Block {
    x: 0,
    y: (size.width - tape_width) / 2,
    z: size.height - size.height / 3,
    size: Dimensions(size.length, tape_width, size.height / 3),
  }

  (_, lowest) = camera.project(size.length, size.width, 0)

  <svg class="closed-box" viewBox="-80 -130 160 130" aria-hidden="true">
    <g transform="translate(0 {-lowest})">
      <g class="solid cardboard">
        <Faces faces={camera.near_faces(Block { x: 0, y: 0, z: 0, size })}/>
      </g>
      <g class="solid tape">
        <Faces faces={camera.near_faces(tape).filter(face => face.facing != :side)}/>
      </g>
    </g>
  </svg>
}

// A camera that fills an `OpenBox` with the box.
pub fn usual_camera(inside: Dimensions) -> Camera { Camera.framing(inside, 100.0) }

// A box with its lid and its near walls cut away.
pub view OpenBox(camera: Camera, pieces: [Piece]) {
  whole = Block { x: 0, y: 0, z: 0, size: camera.subject }

  <svg viewBox="-102 -102 204 204" aria-hidden="true">
    <g class="solid lining"><Faces faces={camera.far_faces(whole)}/></g>
    for at in camera.back_to_front(pieces.map(piece => piece.padded)) {
      <PaddedItem camera={camera} piece={pieces[at]}/>
    }
    <g class="rim"><Faces faces={camera.near_faces(whole)}/></g>
  </svg>
}

view PaddedItem(camera: Camera, piece: Piece) {
  is_padded = piece.item.padding > 0

  <g>
    if is_padded {
      <g class="padding"><Faces faces={camera.far_faces(piece.padded)}/></g>
    }
    <g class="solid item series-{piece.color}"><Faces faces={camera.near_faces(piece.bare)}/></g>
    if is_padded {
      <g class="padding near"><Faces faces={camera.near_faces(piece.padded)}/></g>
    }
  </g>
}

view Faces(faces: [Face]) {
  for face in faces {
    <polygon class="face-{face.facing.name}" points={face.points}/>
  }
}
