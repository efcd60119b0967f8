// A small picture for each card, on a square of 40 units.
import ../cards { Card }

pub view ScrapIcon(card: Card) {
  <svg class="scrap" viewBox="0 0 40 40" aria-hidden="true"><Scrap card={card}/></svg>
}

pub view Scrap(card: Card) {
  <g fill="none" stroke-width="2" stroke-linecap="round" stroke-linejoin="round">
    match card {
      :beetle => {
        <path stroke="#6f8fa0" d="M7 16l26 14M33 16L7 30M5 23h30M14 4l6 8 6-8"/>
        <path fill="#3a9c9c" d="M15 14a5 5 0 1 1 10 0c8 6 5 21-5 21s-13-15-5-21Z"/>
        <path stroke="#17494f" d="M15 16h10M20 16v18"/>
      }
      :grub => {
        <path stroke="#e0bd7e" stroke-width="11" d="M10 27C6 8 34 8 30 26"/>
        <path stroke="#a57b3e" d="M6 18l9 4M14 9l4 9M26 9l-3 9M34 18l-9 3"/>
        <circle cx="30" cy="28" r="5" fill="#a5542d"/>
      }
      :figs => {
        <path fill="#7b4a94" d="M13 7c0 8-10 10-9 18s19 8 19 0S16 14 16 7Z"/>
        <path fill="#e5738a" stroke="#9a5fb5" d="M27 14c-1 6-9 8-8 15s17 7 17 0-8-9-9-15Z"/>
      }
      :snail => {
        <path stroke="#a9b07c" stroke-width="6" d="M7 20q0 12 8 12h20"/>
        <circle cx="23" cy="20" r="12" fill="#c98a4b"/>
        <path stroke="#7a4a22" d="M23 21a2 2 0 1 1 3-3c2 7-9 9-10 2s12-11 15-1M6 18l-2-7M8 18l2-7"/>
      }
      :lizard => {
        <path stroke="#4c9440" stroke-width="3" d="M17 10l12 11M9 19l12 10M14 25C4 34 18 39 27 35"/>
        <path stroke="#6db653" stroke-width="8" d="M15 24L27 12l4-3"/>
        <path stroke="#1d3a18" d="M30 7h0M33 10h0"/>
      }
      :egg => {
        <path fill="#b5d6cf" d="M20 4C30 4 40 35 20 36C0 35 10 4 20 4Z"/>
        <path stroke="#5f8f88" stroke-width="3" d="M18 13h0M25 20h0M15 24h0M22 29h0"/>
      }
      :sinew => {
        <path stroke="#d9776f" stroke-width="7" d="M7 31C22 36 10 10 22 11s2 14 12 8"/>
        <path stroke="#f7cfc0" d="M7 31C22 36 10 10 22 11"/>
      }
      :hide => {
        <path fill="#7f8a52" d="M6 7l14 3 13-5-2 14 5 14-15-3-15 5 3-14Z"/>
        <path stroke="#4c5630" d="M13 15q3 4 6 0q3 4 6 0M15 22q3 4 6 0q3 4 6 0"/>
      }
      :rib => {
        <path stroke="#cdbb94" stroke-width="5" d="M7 34Q10 10 34 6"/>
        <path stroke="#b8433e" stroke-width="11" d="M12 22q4-8 12-11"/>
      }
      :steak => {
        <path
          fill="#c2403f"
          stroke="#e9b7a0"
          stroke-width="3"
          d="M5 18C6 4 36 4 36 20C36 36 22 37 18 29S4 28 5 18Z"
        />
        <path stroke="#f3e0cc" d="M25 16a3 3 0 1 0 .1 0M11 16l7 2M26 26l1 4"/>
      }
      :knuckle => {
        <path stroke="#cdbb94" stroke-width="11" d="M12 29l13-14M22 10h0M30 17h0"/>
        <circle cx="15" cy="26" r="11" fill="#a8503a"/>
      }
      :marrow => {
        <path stroke="#cdbb94" stroke-width="10" d="M11 29L29 11M7 27h0M13 33h0M27 7h0M33 13h0"/>
        <path stroke="#c95a4a" stroke-width="4" d="M15 25l10-10"/>
      }
      :morsel => {
        <path fill="#cdbb94" d="M12 4h16q2 20-11 33q-1-16-5-33Z"/>
        <path fill="#d1504c" d="M7 17q10-8 24-3q6 8-4 11q-20 4-20-8Z"/>
      }
      :fish => {
        <path fill="#5f9fc4" d="M2 20Q14 4 29 17l9-7-2 10 2 10-9-7Q14 36 2 20Z"/>
        <path stroke="#21485f" d="M9 18h0M13 15q3 5 0 10M19 20h6"/>
      }
      :liver => {
        <path fill="#94343f" d="M4 18C4 4 26 9 37 11C37 22 24 22 18 28S4 36 4 18Z"/>
        <path stroke="#d27a7c" d="M9 17q2-4 7-4M23 12q1 6-2 10"/>
      }
      :heart => {
        <path stroke="#7b7fc4" stroke-width="5" d="M15 14V6M22 14q0-9 7-8"/>
        <path fill="#cf3547" d="M20 14C36 4 38 26 22 37C2 28 4 6 20 14Z"/>
        <path stroke="#84202f" d="M20 15q-2 8 3 15M20 22l7-1"/>
      }
      :drumstick => {
        <path stroke="#cdbb94" stroke-width="6" d="M20 20L8 32M5 31h0M9 35h0"/>
        <path fill="#bf6a35" d="M13 22C14 0 38 0 37 14C37 24 26 26 18 27Z"/>
        <path stroke="#eba86a" d="M21 13q3-5 8-5"/>
      }
      :haunch => {
        <path stroke="#cdbb94" stroke-width="6" d="M6 34L34 6M3 32h0M8 37h0M32 3h0M37 8h0"/>
        <path stroke="#ad3f30" stroke-width="25" d="M18 22l4-4"/>
        <path stroke="#ec9c78" d="M11 19q4 8 10 10M16 13q4 8 11 11"/>
      }
    }
  </g>
}
