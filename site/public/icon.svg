<svg xmlns="http://www.w3.org/2000/svg" viewBox="0 0 32 32">
  <rect x="1" y="1" width="14" height="14" rx="3" fill="#b93a26"/>
  <rect x="17" y="1" width="14" height="14" rx="3" fill="#f0bd3e"/>
  <rect x="1" y="17" width="14" height="14" rx="3" fill="#45bdbb"/>
  <rect x="17" y="17" width="14" height="14" rx="3" fill="#1e4a9c"/>
</svg>
