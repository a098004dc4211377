<svg xmlns="http://www.w3.org/2000/svg" width="220" height="220">
  <!-- Broken shell and flecks of charcoal, tiled over the soil of each layer. -->
  <g fill="#fff3dc" opacity=".2">
    <path d="M9 17q3 6 6 2z M17 43q3 -7 6 -4z M14 87q5 -7 10 -1z M18 118q5 -5 10 -2z M5 140q4 -7 8 0z M10 169q4 -5 8 0z M22 205q3 6 6 1z"/>
    <path d="M59 20q4 -7 8 -1z M53 47q3 6 6 0z M38 79q5 6 10 -1z M51 114q5 -5 10 3z M43 139q5 -5 10 -4z M40 164q6 6 12 0z M54 211q6 6 12 1z"/>
    <path d="M78 14q3 -5 6 -1z M94 53q5 -7 10 1z M87 88q5 6 10 4z M80 111q3 -7 6 -1z M82 150q4 -7 8 1z M79 172q6 -7 12 -4z M85 196q5 6 10 1z"/>
    <path d="M110 18q5 -5 10 -2z M130 52q3 -5 6 -1z M124 79q4 -5 8 2z M129 106q5 6 10 -4z M121 133q6 -7 12 1z M121 172q3 -5 6 -1z M123 200q3 -7 6 -4z"/>
    <path d="M147 13q4 6 8 -4z M163 54q4 -5 8 -4z M149 86q5 -5 10 -1z M161 107q4 -5 8 2z M161 133q4 -5 8 3z M153 176q4 -5 8 -1z M147 195q5 -5 10 -1z"/>
    <path d="M198 14q4 -5 8 0z M186 49q3 -5 6 -3z M200 82q3 -5 6 2z M184 114q4 6 8 -2z M192 141q6 6 12 1z M195 179q4 6 8 0z M192 206q6 -7 12 0z"/>
  </g>
  <g stroke="#000" stroke-width="2.5" stroke-linecap="round" opacity=".22">
    <path d="M163 174h1 M14 104h3 M35 199h2 M173 18h1 M179 165h2 M148 123h3 M106 102h1 M207 3h1 M43 6h3 M68 32h2 M210 200h2 M59 143h1"/>
    <path d="M54 44h3 M158 87h3 M201 203h2 M137 115h1 M23 11h3 M155 31h2 M146 68h3 M201 38h1 M95 23h3 M5 79h2 M214 22h1 M142 119h2"/>
    <path d="M55 204h2 M102 62h2 M105 27h1 M32 161h2 M134 114h2 M185 201h2 M20 163h1 M166 80h2 M111 33h3 M45 98h1 M48 183h1 M86 129h2"/>
    <path d="M69 141h1 M184 46h1 M168 82h1 M142 31h2 M204 186h3 M126 137h1 M136 65h2 M78 94h1 M199 49h3 M3 176h1 M159 83h3 M122 203h3"/>
  </g>
</svg>
