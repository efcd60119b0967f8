// The tyrannosaur. She's drawn from the sign that was witnessed, and is never told her true stage.
import ../sleep { Sign }

pub view Tyrant(sign: Sign?, is_awake: Bool) {
  <g class="tyrant" class.roaring={is_awake} data-sign={sign?.name}>
    <defs>
      <linearGradient id="scales" gradientUnits="userSpaceOnUse" x1="0" y1="140" x2="0" y2="410">
        <stop offset="0" stop-color="#b96547"/>
        <stop offset="1" stop-color="#82403a"/>
      </linearGradient>
    </defs>
    <ellipse cx="690" cy="368" rx="265" ry="16" fill="#061015" opacity="0.55"/>
    <Body/>
    <Tail/>
    <Leg/>
    <Arm/>
    <Head/>
    if sign is some(shown) { <SignMarks sign={shown}/> }
  </g>
}

view Body() {
  <g class="body">
    <path
      class="dark-hide"
      d="M668 190l3-20 15 7 7-20 14 10 10-19 13 12 13-18 12 14 14-16 11 15 16-13 9 16 18-10 6 17 19-7 3 19 19-3-1 19 18 1-5 20Z"
    />
    <path
      class="hide"
      d="M604 250C640 200 690 158 755 150C825 143 888 176 916 232C934 272 930 332 900 364L690 366C636 364 602 320 604 250Z"
    />
    <path class="belly" d="M606 280C640 330 710 350 800 326L820 366H690C644 364 612 330 606 280Z"/>
    <path
      class="dark-hide"
      d="M672 185q22 22 20 58q14-36-3-69ZM712 162q24 32 18 78q20-44 2-85ZM758 150q18 28 12 66q20-34 9-67ZM806 152q10 18 6 40q14-16 14-35ZM850 168q4 12 0 26q12-6 16-16Z"
    />
    <path class="moonlight" d="M650 204C680 176 715 157 755 152C800 148 840 160 872 184"/>
  </g>
}

view Tail() {
  <g class="tail-tip">
    <path class="hide" d="M770 379C720 383 672 388 622 374C655 404 715 409 770 406Z"/>
    <path class="dark-hide" d="M730 382l-3 17-9-16ZM696 384l-4 13-7-14ZM664 382l-4 9-5-10Z"/>
  </g>
  <path
    class="hide"
    d="M884 196C958 240 972 338 922 382C886 412 810 407 756 406Q746 393 756 380C810 378 866 374 886 346C900 320 884 280 868 240Z"
  />
  <path
    class="dark-hide"
    d="M925 233l-24 20 33-6ZM948 281l-34 10 37 7ZM949 330l-36-6 32 22ZM930 373l-27-24 15 36ZM858 368l8 26 6-33ZM814 377l3 23 10-25ZM774 379l2 21 10-21Z"
  />
}

view Leg() {
  <path
    class="dark-hide"
    d="M770 290C770 220 850 190 888 240C916 282 900 336 864 356L790 352Z"
    opacity="0.6"
  />
  <path class="limb" d="M872 334L780 344C760 344 746 354 742 368H868Q886 352 872 334Z"/>
  <path
    class="limb"
    d="M776 272C786 212 858 198 882 246C900 286 878 326 842 340C800 352 766 326 776 272Z"
  />
  <path class="moonlight" d="M782 258C796 220 842 206 868 230"/>
  <path class="dark-hide" d="M820 220q14 24 6 54q18-26 8-57ZM852 220q12 24 4 48q16-20 10-40Z"/>
  <path class="crease" d="M790 334q26 16 58 4M772 356q-8 3-10 11M796 356q-8 3-10 11"/>
  <path class="ivory" d="M748 356q-14 2-20 13h19ZM770 359q-11 1-16 11h16ZM794 359q-11 1-16 11h16Z"/>
}

view Arm() {
  <g class="arm">
    <path class="limb outlined" d="M716 288q22-6 22 16q0 18-8 28q-14 8-30 2l2-12l14-2q-6-16 0-32Z"/>
    <path class="ivory" d="M703 321q-13-2-17 9l16-2ZM702 329q-11 3-11 14l14-8Z"/>
  </g>
}

view Head() {
  <g class="head">
    <path class="hide" d="M630 226C680 214 712 250 704 300C700 340 670 366 620 366Z"/>
    <path class="mouth" d="M640 310L540 270Q580 326 520 360L630 350Z"/>
    <g class="jaw">
      <path class="ivory" d="M466 326l6-14 6 14h10l6-15 6 15h10l6-14 6 14h10l6-12 6 12Z"/>
      <path
        fill="#8d473a"
        d="M452 320L640 308C676 324 668 366 626 368L492 366C462 364 450 346 452 320Z"
      />
      <path
        class="belly"
        d="M460 350C520 358 600 360 660 346C654 360 642 367 626 368L492 366Q468 364 460 350Z"
      />
    </g>
    <g class="skull">
      <path
        class="ivory"
        d="M448 318l7 20 7-18 4 0 7 25 8-23 4 0 7 28 8-26 4 0 7 23 8-21 4 0 7 25 7-24 5 0 6 19 7-20 4 0 6 15 6-18 4 0 5 11 5-16Z"
      />
      <path
        class="limb"
        d="M442 322C430 300 436 272 458 262C490 250 520 250 548 234C560 214 590 206 614 215C652 216 680 246 680 288C680 318 660 338 632 331C616 318 602 317 586 324C540 338 490 326 442 322Z"
      />
      <path
        class="dark-hide"
        d="M474 257l7-10 8 6 8-10 8 6 9-10 7 6 9-10 6 6C512 251 494 252 474 257ZM552 240C560 214 592 204 614 222L608 240Q582 226 552 240ZM634 218q12 22 4 48q18-20 10-42ZM662 235q6 22-2 42q16-12 12-26Z"
      />
      <path class="dark-hide" d="M500 282q20-16 48-12q8 18-4 30q-28 2-44-18Z" opacity="0.3"/>
      <path class="moonlight" d="M440 290q3-20 20-27M558 226q20-20 50-12"/>
      <path
        class="crease"
        d="M443 322C490 326 540 338 586 324C602 317 612 314 624 304M616 298q10 2 14 12M570 276q16 8 32-2"
      />
      <path
        class="freckles"
        d="M466 308h0M484 312h0M504 313h0M526 316h0M548 315h0M568 311h0M640 286h0M652 296h0M656 284h0"
      />
      <path class="nostril" d="M452 284q2-14 20-13q-2 13-20 13Z"/>
      <path class="shut-eye" d="M566 256q17 15 36-3"/>
      <g class="open-eye">
        <path
          fill="#ffd23e"
          stroke="#2b1215"
          stroke-width="3"
          d="M565 259q14-22 38-9q-10 26-38 9Z"
        />
        <ellipse cx="582" cy="256" rx="3.2" ry="9" fill="#1a0a0c"/>
      </g>
    </g>
  </g>
}

// These make each sign plain even in a still picture, for someone who has turned motion off.
view SignMarks(sign: Sign) {
  <g class="marks">
    match sign {
      :snore => <path
        class="drift"
        d="M446 232h12l-12 14h12M464 194h19l-19 22h19M492 144h28l-28 32h28"
      />
      :drool => {
        <ellipse class="spit" cx="596" cy="374" rx="28" ry="5"/>
        <path class="spit drip" d="M588 323l18-6q-8 18-5 36a8 9 0 1 1-9 0q3-16-4-30Z"/>
      }
      :tail => <path class="flash" d="M610 372q-8 12 0 24M596 368q-12 17 0 34M582 366q-14 20 0 40"/>
      :claws => <path class="flash" d="M680 314l-14-8M676 334l-16 2M684 352l-10 12M706 352l2 14"/>
      :snort => <path
        class="puff"
        d="M428 272h-38a10 10 0 1 1 9-14M426 284h-62a12 12 0 1 1 11-17M424 296h-32a9 9 0 1 0 8 13"
      />
      :eyelid => <path
        class="flash"
        d="M552 254l-16-3M556 274l-12 11M584 282v15M612 270l13 10M616 250l16-4"
      />
    }
  </g>
}
