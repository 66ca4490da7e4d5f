// Where a curator says what the survey covers.
import ../../src/crops
import ../../src/villages
import ./crop_setup { CropSetup }
import ./layout { CuratorShell }
import ./village_setup { VillageSetup }

view SetupScreen() at "/setup" in CuratorShell {
  live crop_list = await Server.crops.list()
  live village_list = await Server.villages.list()

  <title>"Set-up"</title>
  <header>
    <hgroup>
      <h1>"Set-up"</h1>
      <p>"Officers choose from these when they record an interview."</p>
    </hgroup>
  </header>
  <div class="columns">
    <CropSetup listed={@crop_list}/>
    <VillageSetup listed={@village_list}/>
  </div>
}
