// The funder's rules and the university's.
import ./categories { Categories }

pub view RulesScreen() {
  <div class="beside">
    <Categories/>
  </div>
}
