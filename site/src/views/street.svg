<svg xmlns="http://www.w3.org/2000/svg" viewBox="0 0 120 600">
  <path d="M0 0h120v600H0z" fill="#6c6a72"/>
  <path d="M114 0h6v600h-6z" fill="#a5a2a4"/>
  <path d="M0 2h70v106H0z" fill="#e86a9a"/>
  <path d="M0 112h62v88H0z" fill="#9ccc4a"/>
  <path d="M0 204h72v116H0z" fill="#35b6c9"/>
  <path d="M0 324h64v84H0z" fill="#f5b23a"/>
  <path d="M0 412h70v100H0z" fill="#9a6fd6"/>
  <path d="M0 516h62v82H0z" fill="#f0764a"/>
  <path d="M0 10h62v90H0zM0 120h54v72H0zM0 212h64v100H0zM0 332h56v68H0zM0 420h62v84H0zM0 524h54v66H0z" fill="#0002"/>
  <path d="M30 28h16v16H30zM22 270h22v14H22zM34 470h14v14H34z" fill="#fff7"/>
  <g fill="#2c6b48">
    <circle cx="92" cy="150" r="22"/><circle cx="84" cy="172" r="16"/>
    <circle cx="90" cy="392" r="20"/><circle cx="98" cy="372" r="14"/>
  </g>
  <g fill="#3f8a5b"><circle cx="88" cy="146" r="13"/><circle cx="86" cy="388" r="11"/></g>
</svg>
