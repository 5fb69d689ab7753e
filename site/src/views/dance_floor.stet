import icons { Icon }
import ../dance/formation { Dancer, home }
import ../dance/names { name_of }
import ../dance/perform { Performance }
import ../motion/curve { Pose, along }
import ../motion/routes { route }
import ../patter/wording
import ../state/playback
import ../state/script
import ./dancers { Figure }

pub view DanceFloor() {
  <section class="paper dance-floor" aria-label="Dance floor">
    <Boards/>
    <Caption/>
    <Controls/>
  </section>
}

view Boards() {
  live routes = Dancer.all.map(dancer => playback.stretch.map(now => route(now.done, dancer)))
  live progress = playback.stretch.map(now => now.progress(playback.beat)) else 0.0

  <svg
    id="floor"
    viewBox="-5.6 -4.6 11.2 9.6"
    role="img"
    aria-label="The eight dancers, from above"
  >
    for dancer in Dancer.all {
      spot = home.stance(dancer).spot
      <circle class="home-mark couple-{dancer.couple}" cx={spot.x} cy={-spot.y} r=".8"/>
    }
    <text class="caller" y="4.65">"CALLER"</text>
    if playback.stretch is some(now) { <Trails done={now.done}/> }
    for dancer in Dancer.all {
      pose = @routes[Int(dancer)].map(poses => along(poses, @progress))
        else Pose.from(home.stance(dancer))
      <Figure dancer={dancer} pose={pose} scale={0.84}/>
    }
  </svg>
}

view Trails(done: Performance) {
  for dancer in Dancer.all {
    <polyline class="trail couple-{dancer.couple}" points={trail(route(done, dancer))}/>
  }
}

fn trail(poses: [Pose]) -> Text {
  points = List.filled_by(49, i => along(poses, F64(i) / 48.0))
  points.map(point => "{point.x.to_fixed(2)},{(-point.y).to_fixed(2)}").join(" ")
}

view Caption() {
  live is_past_end =
    playback.beat == F64(script.timeline.beats) and script.lines[playback.line].after is none

  <hgroup class="caption">
    if @is_past_end {
      <h2>"The dancers are stuck"</h2>
      <p>"This is as far as they get"</p>
    } else if playback.stretch is some(now) {
      <h2>{wording.title(now.done.step)}</h2>
      if playback.beat < F64(now.end()) {
        <p>"Beat {(playback.beat - F64(now.start)).ceil().to_fixed(0)} of {now.done.beats}"</p>
      } else {
        <p>"Formation: {name_of(now.done.after)}"</p>
      }
    } else {
      <h2>"Square your sets"</h2>
      <p>"Boys are squares, and girls are circles"</p>
    }
  </hgroup>
}

view Controls() {
  <div class="transport">
    <button
      class="primary"
      disabled={script.timeline.beats == 0}
      on.click={playback.play_or_pause()}
    >
      if playback.is_playing {
        <Icon name={icons.pause}/>"Pause"
      } else {
        <Icon name={icons.play}/>"Dance"
      }
    </button>
    <input
      type="range"
      aria-label="Beat"
      min="0"
      max={script.timeline.beats}
      step="0.25"
      value={playback.beat}
      on.input={playback.seek(value)}
    />
  </div>
  <div class="tempo">
    <span>"{playback.tempo} beats a minute"</span>
    <input
      type="range"
      aria-label="Tempo"
      min="60"
      max="180"
      step="2"
      value={playback.tempo}
      on.input={playback.set_tempo(value)}
    />
  </div>
}
