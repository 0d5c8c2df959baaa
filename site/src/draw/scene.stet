// Draws the world, from far to near.
import browser
import gpu
import graphics { Frame, Grid, RenderPass }
import shading { Camera2d, Vec2, vec2 }
import ../life/boulder { Boulder }
import ../life/slab
import ../life/world { World }
import ./backdrop
import ./crabs { Figure }
import ./light { Light }
import ./marks { Mark }
import ./pools
import ./rock
import ./section { Outline, outline_at }
import ./specks
import ./tint { Dye, Lens }
import ./weeds { Tuft }

// What the layers of one frame share.
type Stage { glow: Light, outlines: Grid<Outline>, boulders: gpu.Buffer<Boulder> }

// `seconds` is the picture's own clock, which goes on while the world waits.
pub fn draw(
  seen: World,
  seconds: F32,
  lens: Lens,
  dye: Dye,
  chisels: [Vec2],
  canvas: HTMLCanvasElement,
  camera: Camera2d,
) {
  frame = Frame.new(canvas)
  glow = Light(seen.sky, seconds, camera.size.x / F32(frame.width))
  stage = Stage {
    glow,
    outlines: section.outlines(seen.coast),
    boulders: gpu.Buffer.of(seen.boulders),
  }

  underlines = marks.gather(seen, lens)
  frame.render_to_screen(shading.black, (edit pass) => {
    pass.camera = camera
    pass.fill(pixel => backdrop.color_at(pixel.position_2d(), glow))
    stage.draw_wall(edit pass)
    stage.draw_water(edit pass, dye)
    stage.draw_weeds(edit pass, seen)
    stage.draw_face(edit pass)
    stage.draw_specks(edit pass, seen, chisels)
    stage.draw_marks(edit pass, underlines)
    stage.draw_crabs(edit pass, seen)
    stage.draw_marks(edit pass, underlines.map(mark => mark.thread()))
  })
}

fn Stage.draw_wall(self, edit pass: RenderPass) {
  pass.fill_with_alpha(:alpha, pixel => {
    point = pixel.position_2d()
    sun = rock.sunlit(point, @boulders, @glow)
    rock.wall_color(point, outline_at(@outlines, point.x), sun, @glow)
  })

  pass.draw_quads(
    @boulders,
    :alpha,
    one => rock.boulder_quad(one),
    (pixel, one) => rock.boulder_color(pixel.position_2d(), one, @glow),
  )
}

fn Stage.draw_water(self, edit pass: RenderPass, dye: Dye) {
  pass.fill_with_alpha(:alpha, pixel => {
    point = pixel.position_2d()
    color =
      dye.shown.sample(point / vec2(F32(slab.width), F32(tint.rows)), (a, b, t) => a.mix(b, t))
    sun = rock.sunlit(point, @boulders, @glow)
    pools.color_at(point, outline_at(@outlines, point.x), color, sun, @glow)
  })
}

fn Stage.draw_face(self, edit pass: RenderPass) {
  pass.fill_with_alpha(:alpha, pixel => {
    point = pixel.position_2d()
    rock.face_color(point, outline_at(@outlines, point.x), @glow)
  })
}

fn Stage.draw_weeds(self, edit pass: RenderPass, seen: World) {
  tufts = gpu.Buffer.of(seen.weeds.map(plant => Tuft(plant, seen.coast)))
  pass.draw_quads(
    tufts,
    :alpha,
    tuft => tuft.quad(),
    (pixel, tuft) => tuft.color_at(pixel.position_2d(), @glow),
  )
}

fn Stage.draw_crabs(self, edit pass: RenderPass, seen: World) {
  figures = gpu.Buffer.of(seen.crabs.map(one => Figure(one, seen.heap)))
  pass.draw_quads(
    figures,
    :alpha,
    figure => figure.quad(),
    (pixel, figure) => figure.color_at(pixel.position_2d(), @glow),
  )
}

fn Stage.draw_specks(self, edit pass: RenderPass, seen: World, chisels: [Vec2]) {
  flying = gpu.Buffer.of(specks.gather(seen, @glow.seconds, chisels))
  pass.draw_quads(
    flying,
    :alpha,
    speck => speck.quad(),
    (pixel, speck) => speck.color_at(pixel.position_2d(), @glow),
  )
}

fn Stage.draw_marks(self, edit pass: RenderPass, underlines: [Mark]) {
  pass.draw_quads(
    gpu.Buffer.of(underlines),
    :alpha,
    mark => mark.quad(),
    (pixel, mark) => mark.color_at(pixel.position_2d(), @glow),
  )
}
