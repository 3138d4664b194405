<svg xmlns="http://www.w3.org/2000/svg" viewBox="0 0 1600 860" width="1600" height="860">
  <defs>
    <linearGradient id="sky" x2="0" y2="1">
      <stop offset="0" stop-color="#090d1f"/><stop offset=".48" stop-color="#171f42"/>
      <stop offset=".64" stop-color="#43305a"/><stop offset=".74" stop-color="#b85c48"/>
    </linearGradient>
    <linearGradient id="rock" x2="0" y2="1"><stop stop-color="#7a3320"/><stop offset="1" stop-color="#34150f"/></linearGradient>
    <linearGradient id="beam"><stop stop-color="#ffe9b0" stop-opacity=".85"/><stop offset="1" stop-color="#ffe9b0" stop-opacity="0"/></linearGradient>
    <radialGradient id="glow"><stop stop-color="#ffdf9e" stop-opacity=".5"/><stop offset="1" stop-color="#ffdf9e" stop-opacity="0"/></radialGradient>
    <path id="pit" d="M0 642H470l16 34h110l16 34h100l16 34h90l16 34h70l16 34h230l16-34h36l16-34h36l16-34h44l16-34h60l16-34h194V860H0z"/>
    <clipPath id="ground"><use href="#pit"/></clipPath>
  </defs>
  <rect width="1600" height="860" fill="url(#sky)"/>
  <g fill="#fff">
    <circle cx="483" cy="165" r="0.8" opacity="0.4"/>
    <circle cx="317" cy="56" r="0.8" opacity="0.4"/>
    <circle cx="592" cy="419" r="1.5" opacity="0.2"/>
    <circle cx="1065" cy="284" r="1.0" opacity="0.6"/>
    <circle cx="217" cy="144" r="0.9" opacity="0.7"/>
    <circle cx="1312" cy="423" r="0.9" opacity="0.3"/>
    <circle cx="337" cy="168" r="0.9" opacity="0.6"/>
    <circle cx="762" cy="54" r="1.4" opacity="0.4"/>
    <circle cx="794" cy="269" r="0.9" opacity="0.3"/>
    <circle cx="573" cy="55" r="1.5" opacity="0.6"/>
    <circle cx="1121" cy="440" r="0.9" opacity="0.7"/>
    <circle cx="1172" cy="370" r="1.4" opacity="0.6"/>
    <circle cx="1041" cy="109" r="1.0" opacity="0.5"/>
    <circle cx="882" cy="241" r="0.8" opacity="0.4"/>
    <circle cx="88" cy="51" r="0.7" opacity="0.5"/>
    <circle cx="574" cy="275" r="1.1" opacity="0.4"/>
    <circle cx="702" cy="84" r="1.5" opacity="0.3"/>
    <circle cx="845" cy="113" r="1.2" opacity="0.4"/>
    <circle cx="376" cy="192" r="1.0" opacity="0.5"/>
    <circle cx="1299" cy="295" r="0.9" opacity="0.4"/>
    <circle cx="126" cy="372" r="0.9" opacity="0.6"/>
    <circle cx="1260" cy="451" r="0.9" opacity="0.4"/>
    <circle cx="363" cy="158" r="1.1" opacity="0.2"/>
    <circle cx="1428" cy="52" r="1.4" opacity="0.7"/>
    <circle cx="1505" cy="355" r="1.5" opacity="0.2"/>
    <circle cx="591" cy="174" r="1.5" opacity="0.6"/>
    <circle cx="840" cy="451" r="1.5" opacity="0.5"/>
    <circle cx="159" cy="160" r="1.2" opacity="0.6"/>
    <circle cx="598" cy="79" r="0.9" opacity="0.5"/>
    <circle cx="325" cy="179" r="1.2" opacity="0.4"/>
    <circle cx="931" cy="96" r="1.0" opacity="0.6"/>
    <circle cx="594" cy="302" r="0.8" opacity="0.7"/>
    <circle cx="868" cy="116" r="0.8" opacity="0.2"/>
    <circle cx="1509" cy="96" r="1.2" opacity="0.7"/>
    <circle cx="1242" cy="30" r="1.1" opacity="0.5"/>
    <circle cx="658" cy="28" r="0.8" opacity="0.5"/>
    <circle cx="1584" cy="219" r="1.2" opacity="0.3"/>
    <circle cx="413" cy="133" r="1.1" opacity="0.4"/>
    <circle cx="448" cy="225" r="1.1" opacity="0.5"/>
    <circle cx="876" cy="435" r="0.9" opacity="0.3"/>
    <circle cx="75" cy="140" r="0.9" opacity="0.5"/>
    <circle cx="1581" cy="128" r="1.0" opacity="0.3"/>
    <circle cx="665" cy="36" r="1.4" opacity="0.4"/>
    <circle cx="239" cy="301" r="1.0" opacity="0.7"/>
    <circle cx="1339" cy="455" r="1.3" opacity="0.6"/>
    <circle cx="1012" cy="208" r="0.8" opacity="0.3"/>
    <circle cx="1172" cy="470" r="1.5" opacity="0.3"/>
    <circle cx="606" cy="346" r="1.1" opacity="0.7"/>
    <!-- The Southern Cross. -->
    <circle cx="1330" cy="150" r="2.8"/><circle cx="1296" cy="300" r="3.4"/><circle cx="1256" cy="200" r="3"/>
    <circle cx="1368" cy="212" r="2.3"/><circle cx="1340" cy="248" r="1.6"/>
  </g>
  <path d="M0 606l90-6 40-24h170l36 26 300 10 210-6 34-28h120l30 24 220 8 60-36h190l40 26 60 6V860H0z" fill="#2a1b33"/>
  <path d="M0 642h1600v218H0z" fill="#21131f"/>
  <path d="M0 676h1600M0 710h1600M0 744h1600M0 778h1600" stroke="#3a2029" stroke-width="2"/>
  <!-- A lighting tower, and a haul truck on the floor of the pit. -->
  <circle cx="872" cy="700" r="150" fill="url(#glow)"/>
  <path d="M872 778v-76M862 774h20" stroke="#120b12" stroke-width="4"/>
  <path d="M860 699h10m4 0h10" stroke="#fff6dc" stroke-width="7"/>
  <path d="M1062 784l130-26v54h-50z" fill="url(#beam)"/>
  <g transform="translate(976 752)">
    <path d="M10 10q20-18 44-3z" fill="#8c3b22"/>
    <path d="M-4 10l58-5 6-5h28v4H64l-8 27H14z" fill="#f2b04a"/>
    <path d="M64 9h15l2 15h6v19H12V33h47z" fill="#c98a2e"/>
    <path d="M68 12h8l2 10H66z" fill="#bfeee8"/>
    <g fill="#c98a2e" stroke="#0d0910" stroke-width="10"><circle cx="22" cy="46" r="9"/><circle cx="68" cy="46" r="9"/></g>
  </g>
  <use href="#pit" fill="url(#rock)"/>
  <path d="M0 690q400-20 800 10t800-14M0 746q500 24 900 0t700 12M0 812q400-16 800 18t800-10" clip-path="url(#ground)" fill="none" stroke="#000" stroke-opacity=".13" stroke-width="12"/>
</svg>
