small { display: block }
.kind { display: flex; align-items: center; gap: 0.6rem }
.remark { color: var(--missing-text); font-weight: 600 }
.alert { max-width: none }
