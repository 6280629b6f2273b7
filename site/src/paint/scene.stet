// Draws one frame, from the ground up.
import browser
import graphics { Frame }
import shading { Camera2d, black }
import ../colony/world { World }
import ../rules/family { Family }
import ./figures
import ./furrows
import ./light { Shot }
import ./markers
import ./rings
import ./sand
import ./scenery
import ./sea
import ./seal
import ./surges
import ./terns
import ./warmth

pub fn draw(canvas: HTMLCanvasElement, colony: World, followed: Family?, view: Camera2d) {
  frame = Frame.new(canvas)
  shot = Shot { view, pixel: view.size.y / F32(frame.height), time: F32(colony.time) }
  css_pixel = view.size.y / F32(max(canvas.client_height, 1))
  frame.render_to_screen(black, (edit pass) => {
    pass.camera = view
    pass.fill(
      pixel => sea.cover(sand.color_at(pixel.position_2d(), shot), pixel.position_2d(), shot)
    )
    surges.draw_wet_sand(edit pass, colony.surges)
    warmth.draw_patches(edit pass, colony.reunions.warm, shot)
    furrows.draw(edit pass, colony.tracks.marks, followed, shot)
    surges.draw_water(edit pass, colony.surges, shot, opacity: 1)
    seal.draw(edit pass, figures.in_shot(colony, shot), shot)
    surges.draw_water(edit pass, colony.surges, shot, opacity: 0.1)
    scenery.draw(edit pass, shot)
    terns.draw(edit pass, shot)
    pass.fill_with_alpha(:multiply, pixel => shot.shade(pixel.position_2d(), pixel.uv).opaque())
    warmth.draw_glow(edit pass, colony.reunions.warm)
    rings.draw(edit pass, colony, shot)
    if followed is some(id) { markers.draw(edit pass, colony, id, shot) }
    rings.draw_worn(edit pass, colony, shot, css_pixel)
  })
}
