<defs>
<!-- Each filter draws only a shadow, so that the card's edges stay sharp in print. -->
<filter id="soft" x="-30%" y="-100%" width="160%" height="300%"><feGaussianBlur stdDeviation="7"/></filter>
<filter id="close" x="-50%" y="-100%" width="200%" height="300%"><feGaussianBlur stdDeviation="1.6"/></filter>
<filter id="recess" x="-10%" y="-10%" width="120%" height="120%" color-interpolation-filters="sRGB">
<feFlood flood-color="#4d4434" flood-opacity=".36"/>
<feComposite in2="SourceAlpha" operator="out"/>
<feGaussianBlur stdDeviation="3.5"/>
<feOffset dx="4" dy="4"/>
<feComposite in2="SourceAlpha" operator="in"/>
</filter>
<linearGradient id="backdrop" x2="0" y2="1"><stop stop-color="#fff"/><stop offset=".22" stop-color="#eeece7"/><stop offset="1" stop-color="#e2dfd8"/></linearGradient>
<linearGradient id="face" x2="1" y2="1"><stop stop-color="#fff"/><stop offset="1" stop-color="#f6f4ef"/></linearGradient>
<linearGradient id="side" x2="0" y2="1"><stop stop-color="#e2ded5"/><stop offset="1" stop-color="#cfcabf"/></linearGradient>
</defs>
