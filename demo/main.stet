// Rigs a cartoon head, and prints eight poses of it as an SVG picture.

import blendshapes { Face, Rig }
import vectors { vec3 }
import ./head { Head, Look }

data Pose { title: Str, smile: F32 = 0.0, jaw: F32 = 0.0, blink: F32 = 0.0, allowance: F32 = 0.0 }

const poses = [
  Pose { title: "Neutral" },
  Pose { title: "Smile", smile: 1.0 },
  Pose { title: "Open jaw", jaw: 1.0 },
  Pose { title: "Both, with the corrective", smile: 1.0, jaw: 1.0 },
  Pose { title: "The blink's in-between", blink: 0.5 },
  Pose { title: "Blink", blink: 1.0 },
  Pose { title: "A mix", smile: 0.7, jaw: 0.05, blink: 0.05 },
  Pose { title: "The mix, allowing 0.04", smile: 0.7, jaw: 0.05, blink: 0.05, allowance: 0.04 },
]

fn main() {
  head = Head()
  var rig = Rig(head.sculpt(Look {}), head.triangles)
  smile = rig.add_slider("smile", head.sculpt(Look { smile: 1.0 }))
  jaw = rig.add_slider("jaw", head.sculpt(Look { jaw: 1.0 }))
  blink = rig.add_slider("blink", head.sculpt(Look { blink: 1.0 }))

  // The brows dip halfway through a blink. In a laugh, the jaw opens less and the eyes narrow.
  rig.add_in_between(blink, 0.5, head.sculpt(Look { blink: 0.5, scowl: 1.0 }))
  rig.add_corrective(smile, jaw, head.sculpt(Look { smile: 1.2, jaw: 0.7, blink: 0.5 }))

  var face = Face(Frozen.of(rig))
  Console.print(`<svg xmlns="http://www.w3.org/2000/svg" viewBox="0 0 880 580">`)
  for i, pose in poses {
    face.set(smile, pose.smile)
    face.set(jaw, pose.jaw)
    face.set(blink, pose.blink)
    counts = face.blend(pose.allowance)

    Console.print("<g transform='translate({110 + 220 * (i % 4)} {115 + 290 * (i / 4)})'>")
    draw(face, head)
    caption(pose.title, 138)
    caption("{counts.added} added, {counts.skipped} skipped", 156)
    Console.print("</g>")
  }

  Console.print("</svg>")
}

// Paints the triangles in order, lit by their corners' normals.
fn draw(face: Face, head: Head) {
  light = vec3(-0.36, 0.48, 0.8)
  for corners in head.triangles {
    var outline = "", brightness = 0.55
    for corner in corners {
      position = face.positions[corner].scale(100.0)
      outline.add("{position.x.to_fixed(1)},{(-position.y).to_fixed(1)} ")
      brightness += 0.16 * max(0.0, face.normals[corner].to_f64().dot(light))
    }

    (part, _) = head.points[corners[0]]
    channels = part.color.map(channel => (channel * brightness).to_fixed(0)).join(",")
    Console.print(
      "<polygon points='{outline}' fill='rgb({channels})' stroke='rgb({channels})' stroke-linejoin='round'/>"
    )
  }
}

fn caption(text: Str, y: Int) {
  Console.print("<text y='{y}' text-anchor='middle' font-family='sans-serif'>{text}</text>")
}
