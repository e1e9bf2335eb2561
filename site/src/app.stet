import widgets/toasts
import ./views/guide { Guide }
import ./views/party_panel { PartyPanel }
import ./views/place_sheet { OpenPlace }
import ./views/results { BestPlace, Results }
import ./views/when { WhenPanel }

view Page() {
  <div class="page">
    <header>
      <img src="/icon.svg" alt="" width="56" height="56"/>
      <div>
        <h1>"A Table for " <em>"All Diets"</em></h1>
        <p>
          "We read every menu in Port Marlow, dish by dish, so nobody is left with the side salad."
        </p>
      </div>
    </header>
    <main>
      <BestPlace/>
      <aside>
        <PartyPanel/>
        <div class="guide"><Guide/></div>
      </aside>
      <WhenPanel/>
      <Results/>
    </main>
    <OpenPlace/>
    <toasts.ToastList/>
    <footer>
      "Port Marlow and its restaurants are made up. In a real one, tell the staff about any allergy."
    </footer>
  </div>
}
