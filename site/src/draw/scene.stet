// Draws the world, from far to near.
import browser
import graphics { Frame }
import shading { Camera2d }
import ../life/world { World }
import ./backdrop
import ./light { Light }

pub fn draw(seen: World, canvas: HTMLCanvasElement, camera: Camera2d) {
  frame = Frame.new(canvas)
  glow = Light(seen.sky, camera.size.x / F32(frame.width))
  frame.render_to_screen(shading.black, (edit pass) => {
    pass.camera = camera
    pass.fill(pixel => backdrop.color_at(pixel.position_2d(), glow))
  })
}
