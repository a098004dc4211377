<svg xmlns="http://www.w3.org/2000/svg" viewBox="0 0 2800 270" width="2800" height="270">
  <!-- The picture behind the title. It's centered on the page, so its left half is open water. -->
  <defs>
    <path id="frond" d="M0 0C14-17 42-17 60 6 50-1 47 3 44-3 38 0 35-1 31-6 26-2 22-2 19-6 12-2 6-1 0 0z"/>
    <g id="palm">
      <path d="M-4 0C-2-45-8-85-24-122l4-2C-2-88 7-45 6 0z" fill="#7a5636"/>
      <g transform="translate(-22 -123)" fill="#2c6b4f">
        <use href="#frond" transform="rotate(-50)"/>
        <use href="#frond" transform="rotate(-8)" fill="#38805c"/>
        <use href="#frond" transform="rotate(34) scale(.85)"/>
        <use href="#frond" transform="scale(-1 1) rotate(-52)" fill="#38805c"/>
        <use href="#frond" transform="scale(-1 1) rotate(-10)"/>
        <use href="#frond" transform="scale(-1 1) rotate(32) scale(.85)" fill="#38805c"/>
        <circle cx="-3" cy="5" r="4" fill="#5b3f22"/>
        <circle cx="4" cy="6" r="4" fill="#5b3f22"/>
      </g>
    </g>
    <path id="mound" d="M1712 260c34-8 52-72 122-76s96 66 140 76z"/>
    <clipPath id="cutaway"><use href="#mound"/></clipPath>
  </defs>

  <circle cx="1590" cy="96" r="40" fill="#fbd9a0"/>
  <path d="M1500 84q7-8 12 0 5-8 12 0M1536 58q5-6 9 0 4-6 9 0" fill="none" stroke="#4c6a70" stroke-width="1.6" stroke-linecap="round"/>

  <!-- The mountains and the lagoon -->
  <path d="M1480 222c70-10 104-44 140-76l18 8 44-72 16 12 20-44 26 46 16-6 48 60 60-34 26 10 50-52 40 56 110 30 90-26 190 60 426 28z" fill="#9cc3b0"/>
  <path d="M1580 222c60-12 96-40 136-62l34 12 62-26 90 30 110-34 120 40 140-14 200 34 328-20v40z" fill="#6aa58c"/>
  <path d="M0 220h2800v50H0z" fill="#7cc8c8"/>
  <path d="M0 240c300-8 500 8 800 0s600 8 900 0v30H0z" fill="#a5dbd3"/>
  <path d="M880 231h46m60 17h30m90-19h54m70 22h38m60-19h34m90 14h44M620 246h50m-260-15h40" stroke="#fff" stroke-width="2" stroke-linecap="round" opacity=".7"/>

  <!-- An outrigger canoe -->
  <path d="M1462 224c-12-22-18-44-14-66 10 14 24 19 42 16-4 18-14 36-28 50z" fill="#d9733b"/>
  <path d="M1428 221q36 9 76-2-8 13-22 14h-36q-12-2-18-12z" fill="#5b3f22"/>
  <path d="M1454 228l-6 12m32-12-6 12m-36 0h46" stroke="#5b3f22" stroke-width="2.4" stroke-linecap="round"/>

  <!-- The beach, and the midden with its layers showing -->
  <path d="M1500 270c70-10 110-42 210-50 300-16 700-10 1090-8v58z" fill="#f0dcb0"/>
  <use href="#palm" transform="translate(1688 234)"/>
  <use href="#palm" transform="translate(1985 232) scale(1.2)"/>
  <use href="#palm" transform="translate(2060 228) scale(-.9 .9)"/>
  <g clip-path="url(#cutaway)">
    <use href="#mound" fill="#6a4f36"/>
    <path d="M1700 216q134-34 280 0v60h-280z" fill="#a0784c"/>
    <path d="M1700 228q134-28 280 0v60h-280z" fill="#67605a"/>
    <path d="M1700 240q134-22 280 0v60h-280z" fill="#8d5a39"/>
    <path d="M1700 252q134-14 280 0v60h-280z" fill="#3f342e"/>
    <path d="M1812 195q4-7 8 0zm34 1q4-7 8-1zm-62 14q4-7 8-1zm42-1q4-7 8 0zm46 1q4-6 8 1zm-98 15q4-7 8-1zm30-2q4-7 8 0zm56 0q4-7 8 1zm36 3q4-6 8 1zm-140 14q4-7 8-1zm36-2q4-7 8 0zm44-1q4-7 8 0zm42 2q4-7 8 1zm34 3q4-6 8 1zm-168 14q4-7 8-1zm62-2q4-7 8 0zm52 1q4-7 8 0zm70 2q4-6 8 1z" fill="#fff3dc"/>
  </g>
  <path d="M1786 198c14-9 28-14 48-15s38 5 52 16" fill="none" stroke="#5c9463" stroke-width="5" stroke-linecap="round"/>

  <!-- A land crab -->
  <g transform="translate(1650 251)" fill="#c44a14" stroke="#c44a14" stroke-width="1.6" stroke-linecap="round">
    <path d="M-7 1l-7 1-2 5M-6 3l-4 2-1 4M7 1l7 1 2 5M6 3l4 2 1 4M-6-2l-6-4M6-2l6-4M-2-4v-4M2-4v-4" fill="none"/>
    <ellipse rx="8" ry="4.5"/>
    <circle cx="-13" cy="-9" r="2.6"/>
    <circle cx="13" cy="-9" r="3.4"/>
  </g>
</svg>
