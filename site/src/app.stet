// The page: it finds a GPU, moves the game on at each frame, and draws it.
import browser
import gpu
import graphics
import widgets/dialog { ConfirmDialog }
import widgets/toasts { ToastList }
import widgets/tooltips { Tooltips }
import ./double_taps
import ./following
import ./game
import ./keys
import ./panels/accounts { Accounts }
import ./panels/almanac { Almanac }
import ./panels/caravan_card { CaravanCard }
import ./panels/forecast { ForecastTable }
import ./panels/goal { Goal }
import ./panels/plan { PlanCard }
import ./panels/saving { OtherTabNotice, UnsavedWarning }
import ./panels/signs { Signs }
import ./panels/toolbar { Toolbar }
import ./planning
import ./scene/scene { Scene }
import ./shelf
import ./sitting
import ./stage { Stage }
import ./tools

// Nothing is stored but by the shelf, whose claims say when.
claim never uses Storage.set except [shelf.take_over, shelf.put, shelf.clear]

// A game is only thrown away once the player has agreed.
claim before shelf.clear() { dialog.confirm returned true }

// A hidden tab gets no frames, and the game shouldn't leap ahead when it's shown again.
const longest_frame_seconds = 0.25

var has_gpu: Bool? = none

// A browser may take its GPU away, as after a long sleep, and then have none for a while.
task find_gpu {
  loop {
    @has_gpu = await gpu.start()
    if @has_gpu == true {
      await gpu.lost()
      @has_gpu = none
    }

    await sleep(2s)
  }
}

task play {
  run while @has_gpu == true and stage.canvas is some(canvas)
  restart on game.beginnings

  var scene = Scene(game.world, game.progress), last_frame = await Window.next_frame()
  loop {
    now = await Window.next_frame()
    seconds = min((now - last_frame) / 1000.0, longest_frame_seconds)
    last_frame = now

    // The clock waits for the question, so that declining to start over changes nothing.
    tick = game.advance(if sitting.offer_to_start_over.running { 0.0 } else { seconds })
    scene.step(game.world, tick)
    following.keep_up(scene.herd, tick.events)
    goal.announce(tick.events)
    graphics.resize_to_display(canvas)
    stage.fit(F64(max(canvas.client_width, 1)), F64(max(canvas.client_height, 1)))
    scene.draw(
      canvas,
      stage.camera.shown(),
      game.world,
      planning.ghosts,
      tools.preview(),
      following.caravan,
    )
  }
}

view Page() {
  <main
    class="dark"
    class.planning={planning.is_open}
    on.keydown={keys.press(event)}
    on.pointerdown={double_taps.hear(event)}
    on.pointerup={double_taps.hear(event)}
  >
    <Stage/>
    if @has_gpu == true { <Signs/> }
    <div class="top">
      <Almanac/>
      if following.caravan is some(caravan) { <CaravanCard caravan={caravan}/> }
      <UnsavedWarning/>
      <p id="map-keys">
        "Arrows move. Enter uses the tool, once at each end of a road. N follows a caravan. B opens the plan, and U undoes a step. + and − zoom."
      </p>
    </div>
    <footer class="desk">
      if planning.is_open { <ForecastTable/> } else { <Accounts/> }
      <Toolbar/>
      if planning.estimate is some(estimate) { <PlanCard cost={estimate.cost}/> } else { <Goal/> }
    </footer>
    <ConfirmDialog/>
    <OtherTabNotice/>
    <ToastList/>
    <Tooltips/>
    if @has_gpu == false { <p class="no-gpu">"This page needs WebGPU."</p> }
  </main>
}
