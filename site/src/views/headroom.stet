// The slider that sets the headroom. A whole drag of it is undone in one step.
import ../store

pub view HeadroomSlider() {
  <label class="headroom">
    <span>"Headroom " <output>"{store.current.headroom}%"</output></span>
    <input
      type="range"
      aria-label="Headroom"
      min="0"
      max="100"
      value={store.current.headroom}
      on.input={store.continue_step(it => it.set_headroom(value))}
      on.change={store.end_step()}
    />
  </label>
}
