// A small picture of one object.
import browser
import ../rules/find { Find }
import ../rules/grid { Layer }
import ../scene/finds
import ../scene/objects

const sharpness = 2

// With `ice`, the parts that are still frozen in are drawn as shadows.
pub view Portrait(found: Find, ice: Layer? = none) {
  // A new key gives a fresh canvas, whenever there's something different to draw.
  live looks =
    found.parts.map(part => "{part.condition}/{ice.map(layer => part.cover(layer)) else 0}")

  <canvas
    class="portrait"
    key={"{found.kind.name} {@looks.join(" ")}"}
    width={found.parts.size * 50 * sharpness}
    height={60 * sharpness}
    style.width="calc(var(--part) * {found.parts.size})"
    aria-hidden="true"
    on.mount={paint(element, found, ice)}
  ></canvas>
}

fn paint(canvas: HTMLCanvasElement, found: Find, ice: Layer?) {
  pen = canvas.get_context("2d") else return
  pen.translate(canvas.width / 2, canvas.height / 2)
  pen.scale(sharpness, sharpness)
  if ice is some(layer) {
    finds.draw_in_ice(pen, found, found.parts.map(part => part.cover(layer)))
  } else {
    objects.draw_whole(pen, found)
  }
}
