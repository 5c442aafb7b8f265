<svg xmlns="http://www.w3.org/2000/svg" viewBox="-30 -33 120 120">
  <polygon points="0,-30 26,-15 26,15 0,30 -26,15 -26,-15" fill="#ffc24b"/>
  <polygon points="60,-30 86,-15 86,15 60,30 34,15 34,-15" fill="#ff7a85"/>
  <polygon points="30,22 56,37 56,67 30,82 4,67 4,37" fill="#4f6df0"/>
</svg>
