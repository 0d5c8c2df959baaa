// Draws the world, from far to near.
import browser
import gpu
import graphics { Frame }
import shading { Camera2d }
import ../life/world { World }
import ./backdrop
import ./light { Light }
import ./rock
import ./section { outline_at }

pub fn draw(seen: World, canvas: HTMLCanvasElement, camera: Camera2d) {
  frame = Frame.new(canvas)
  glow = Light(seen.sky, camera.size.x / F32(frame.width))
  outlines = section.outlines(seen.coast)
  boulders = gpu.Buffer.of(seen.boulders)
  frame.render_to_screen(shading.black, (edit pass) => {
    pass.camera = camera
    pass.fill(pixel => backdrop.color_at(pixel.position_2d(), glow))
    pass.fill_with_alpha(:alpha, pixel => {
      point = pixel.position_2d()
      rock.wall_color(point, outline_at(outlines, point.x), rock.sunlit(point, boulders, glow), glow)
    })
    pass.draw_quads(boulders, :alpha, one => rock.boulder_quad(one), (pixel, one) => rock.boulder_color(pixel.position_2d(), one, glow))
    pass.fill_with_alpha(:alpha, pixel => {
      point = pixel.position_2d()
      rock.face_color(point, outline_at(outlines, point.x), glow)
    })
  })
}
