// The reading of the water that's pointed at.
import ./draw/framing
import ./life/survey
import ./play
import ./pointers

pub view Probe() {
  place = pointers.last_place else return
  cell = survey.water_at(play.visit.seashore, framing.to_world(play.camera, place)) else return
  reading = survey.Reading(cell)

  <p
    class="probe {survey.trouble_in(cell).verdict.name}"
    style.--x="{F64(place.x) * 100.0}%"
    style.top="{F64(place.y) * 100.0}%"
  >
    "{reading.degrees}°C · {reading.salinity}‰ salt · {reading.oxygen}% oxygen"
  </p>
}
