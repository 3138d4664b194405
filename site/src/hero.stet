pub view Hero() {
  <header>
    <img src="/pit.svg" alt="A haul truck at the bottom of an open pit, before dawn"/>
    <div>
      <p class="place">"The Pilbara, Western Australia"</p>
      <h1>"Tired at " <em>"Four"</em></h1>
      <p class="standfirst">
        "Two curves meet on the first night shift. Guess where they leave you lowest, "
        "then drag your sleep around the roster and watch the dip move."
      </p>
      <p class="caution">
        "A simplified illustration. It can’t tell anyone whether to work or drive."
      </p>
    </div>
  </header>
}
