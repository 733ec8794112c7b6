// The tub's energy, beside all that it has been given.
import ../game
import ../rules/energy

live shove = energy.shove_energy(game.tub.setup)
live drop = game.tub.body.drop_energy()
live motion = game.tub.body.motion_energy()
live springs = game.tub.body.spring_energy(game.tub.setup)
live given = @shove + @drop
live held = @motion + @springs

// The bars share a scale, which stretches once the longer one fills its row.
live full_joules = max(@given, 600.0)

pub view Budget() {
  <section class="panel budget">
    <header>
      <h2>"Energy"</h2>
      <ul class="key">
        <li class="shove">"shove"</li>
        <li class="drop">"height lost"</li>
        <li class="motion">"motion"</li>
        <li class="springs">"springs"</li>
      </ul>
    </header>
    <dl>
      <dt>"Given"</dt>
      // A tub that has risen above its start has spent some of its shove on that.
      <dd class="bar drawing">
        <Part kind="shove" joules={min(@shove, @given)}/>
        <Part kind="drop" joules={max(@drop, 0.0)}/>
      </dd>
      <dd class="figure">{in_joules(@given)}</dd>
      <dt>"Has"</dt>
      <dd class="bar drawing">
        <Part kind="motion" joules={@motion}/><Part kind="springs" joules={@springs}/>
      </dd>
      <dd class="figure">{in_joules(@held)}</dd>
    </dl>
    <p>"It never has more than it's given. The rest is lost in creaks and bumps."</p>
  </section>
}

view Part(kind: Literal, joules: F64) {
  <i class={kind} style.width="{(100.0 * joules / @full_joules).round_to(2)}%"></i>
}

fn in_joules(joules: F64) -> Text { "{joules.round().to_int_clamped().with_commas()} J" }
