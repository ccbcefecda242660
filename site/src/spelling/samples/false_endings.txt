altared altaring appling batteried batterying beasting beed beeing beering beeting beetless beggers
bitting boared boaring brothered brothering cabless caping carful carred carveful carveless castless
catted catting cheaps chillied chillying chored coarses cometed cometing committeed competer
competers complainted complainting compliants conducter conducters cookying countied countying
creater creaters creeked creeking cuting deading deared dearing debting deliveried deliverying
desserted desserting directers discoveried discoverying dustying editers employeed enterer entired
entires entiring experted experting feebling fiending fightful fleaing flighting fonding fooding
gateful governer governers graping hamless handying hatting heathing hopful hopless huged huging
injuried injurying insected insecting inspecter inspecters ladless laked laking laned laning leeking
lossing louding marshing meating messying nices operaed operaing organisted organisting paceful
paintful palacing parters pearing pickless piering planeted planeting pooring poppying powderful
princeless producted producting pured pures puring riped riping roled roling sailers saled saling
saltying scarcing scarying shinying sicking sirring sleepying slied snailing soliding spining
stairing startless statuing stickying stormies storying stranges tankful tastying terrificed
thicking threated threating tickless trickless tyring userless visiter visiters waistful waitered
waitering weaking windying wounders wristful wristing
