// The animals, seen from above.
import browser
import ../rules/animal { Side, Species }
import ../rules/notebook { Tag }
import ../rules/print { Foot, Print }
import ./figure { Figure, eyes }
import ./pen { Pen, circle, fill, line, oval, polygon, stroke }

type Coat { skin: Text, limbs: Text, stripes: Text, edge: Text, eyes: Text }

// The colors of the skin, the limbs and the stripes.
table colors(species: Species) -> (Str, Str, Str) {
  :sicklejaw  => ("#b4472b", "#87321f", "#3d1a14")
  :spadebill  => ("#6c9150", "#4f6f3b", "#e3d48a")
  :reedrunner => ("#3a7fa6", "#2b5873", "#f3e9cf")
  :mudthumper => ("#7f768c", "#5f576d", "#544b63")
}

pub fn paint_animal(pen: Pen, figure: Figure) {
  (skin, limbs, stripes) = colors(figure.animal.species)
  paint_figure(pen, figure, Coat { skin, limbs, stripes, edge: "#1e140ca0", eyes: "#17100a" })
}

pub fn paint_shadow(pen: Pen, figure: Figure) {
  fill(
    pen,
    polygon(figure.body(breadth: 1.15)),
    "#2a1a0c50",
    drop: 0.3 * figure.animal.hip_height(),
  )
}

pub fn paint_ghost(pen: Pen, figure: Figure, tag: Tag) {
  body = polygon(figure.body())
  for width in [0.6, 0.38, 0.18] { stroke(pen, body, "{tag.color}18", width) }
  mist = "{tag.color}68"
  paint_figure(pen, figure, Coat {
    skin: mist,
    limbs: mist,
    stripes: "#ffffff70",
    edge: "#ffffffc0",
    eyes: "#fff",
  })
}

fn paint_figure(pen: Pen, figure: Figure, coat: Coat) {
  for side in Side.all { paint_limbs(pen, figure, side, coat) }

  body = polygon(figure.body())
  fill(pen, body, coat.skin)
  pen.save()
  pen.clip(body)
  paint_markings(pen, figure, coat)
  stroke(pen, body, "#00000026", 0.1 * figure.animal.hip_height(), drop: -0.06)
  pen.restore()
  stroke(pen, body, coat.edge, 0.03)

  (ahead, apart) = eyes(figure.animal.species)
  for side in Side.all {
    eye = circle(figure.point(ahead, side.sign() * apart), 0.02 * figure.animal.hip_height())
    fill(pen, eye, coat.eyes)
  }
}

fn paint_markings(pen: Pen, figure: Figure, coat: Coat) {
  for band in -8..4 {
    at = 0.17 * F64(band)
    chevron = [
      figure.point(at - 0.1, -0.2),
      figure.point(at + 0.035, 0.0),
      figure.point(at - 0.1, 0.2),
      figure.point(at - 0.045, 0.0),
    ]
    fill(pen, polygon(chevron), coat.stripes)
  }

  fill(pen, polygon(figure.body(breadth: 0.4)), "#ffffff24", drop: -0.07)
}

// The leg runs from the hip to wherever the foot is, with the knee bent forward.
fn paint_limbs(pen: Pen, figure: Figure, side: Side, coat: Coat) {
  (animal, outward) = (figure.animal, side.sign())
  pose = if side == :left { figure.posture.left } else { figure.posture.right }
  foot = Print { pose, length: animal.foot_length, foot: Foot { species: animal.species, side } }
  breadth = 0.42 * animal.species.straddle
  hip = figure.point(0.0, outward * breadth)
  knee = figure.point(0.25, outward * (breadth + 0.1)).toward(pose.place, 0.35)
  heel = pose.offset(-0.3 * animal.foot_length, 0.0)

  fill(pen, polygon(foot.edge()), coat.limbs)
  stroke(pen, line([knee, heel]), coat.limbs, 0.32 * animal.foot_length)
  thigh = oval(
    hip.toward(knee, 0.45),
    0.85 * animal.foot_length,
    0.46 * animal.foot_length,
    figure.point(-0.2, outward * breadth).heading_to(knee),
  )
  fill(pen, thigh, coat.limbs)
  stroke(pen, thigh, coat.edge, 0.02)

  arm = [(0.4, -0.06), (0.46, 0.09), (0.6, 0.05)].map(
    ((ahead, out)) => figure.point(ahead, outward * (breadth + out))
  )
  stroke(pen, line(arm), coat.limbs, 0.16 * animal.foot_length)
}
