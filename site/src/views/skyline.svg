<svg xmlns="http://www.w3.org/2000/svg" viewBox="0 0 1600 400" preserveAspectRatio="xMidYMax slice">
  <circle cx="120" cy="312" r="52" fill="#ffd98a"/>
  <path d="M0 330l200-22 170-30 130-52 70-66 44-62 22-14 26 26 40 36 36-18 22-56 26-10 110 4 14 8 10-8 250-2 22 10 14 52 50 62 46 22 44-34 28-52 18-14 16 18 18 56 60 52 114 30v134H0z" fill="#35275a"/>
  <path d="M636 84l-8 90 40 60-6-124zM800 66l-22 110 26-30 14 60 14-140zM910 72l-14 120 32-50zM1040 64l-12 100 24-24 22 54 4-130zM1170 62l-6 110 42-48-14-52z" fill="#2b204d"/>
  <path d="M770 66q10-22 44-16 24-22 62-8 40-16 72 2 44-12 70 6 36-4 46 16-20 22-48 12-22 26-54 6-30 22-62 2-34 18-62 0-40 12-68-20z" fill="#f9d9d2" opacity=".85"/>
  <path d="M0 350q260-40 520-44t520-30 560 40v84H0z" fill="#282048"/>
  <path d="M560 400v-110h34v110zM602 400V262h30v138zM640 400v-96h44v96zM1380 400V280h36v120zM1424 400V250h28v150zM1460 400V296h48v104z" fill="#1e1a3a"/>
  <defs>
    <g id="house">
      <path d="M0 400v-56h22q18-14 36 0h22v56z"/>
      <path d="M10 362h14v18H10zM56 362h14v18H56z" fill="#ffe9a8"/>
      <path d="M33 400v-36h14v36zM0 348h80v3H0z" fill="#151a2b" opacity=".5"/>
    </g>
    <g id="terrace">
      <use href="#house" fill="#b9527f"/>
      <use href="#house" x="80" y="6" fill="#6f9c45"/>
      <use href="#house" x="160" fill="#2f8ea6"/>
      <use href="#house" x="240" y="8" fill="#c78d38"/>
      <use href="#house" x="320" y="3" fill="#7d5ab8"/>
    </g>
  </defs>
  <use href="#terrace" x="400"/><use href="#terrace" x="800"/><use href="#terrace" x="1200"/>
  <use href="#terrace"/>
</svg>
