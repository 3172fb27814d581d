// One frame of everything that lies on the room.
import browser
import ../game { Game }
import ../layout { Layout }
import ../poses { Pose }
import ./cards
import ./shapes { Pen }
import ./warnings
import ./water

pub fn paint(pen: Pen, layout: Layout, game: Game, poses: [Pose], time: F64) {
  water.paint(pen, layout, game.floor, F64(game.floor.water()), time)
  water.paint_drip(pen, layout, game.floor, time)
  for pose in poses { paint_card(pen, pose, game) }
  warnings.paint(pen, layout, game)
}

fn paint_card(pen: Pen, pose: Pose, game: Game) {
  pen.save()
  pen.translate(pose.area.center().x, pose.area.center().y)
  pen.rotate(pose.angle)
  pen.scale(pose.area.width / 100.0, pose.area.width / 100.0)
  if game.wetness[pose.card] != :pulp {
    cards.paint_shadow(pen, if pose.is_lifted { 1.0 } else { 0.0 })
  }

  if pose.is_face_up {
    cards.paint_face(pen, pose.card, game.wetness[pose.card])
  } else {
    cards.paint_back(pen)
  }

  pen.restore()
}
